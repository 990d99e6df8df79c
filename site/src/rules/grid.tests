// The rules and their claims share `distance`, so it's checked here by walking.
test "distance is the fewest steps from one tile to another" {
  from = spot_at(each(2, 30, 60), each(2, 10, 18)) else panic("not a tile")
  var ring: List<Spot> = [from], seen = Set.of([from]), walked = 0
  while not ring.is_empty() {
    expect ring.all(it => distance(from, it) == walked and distance(it, from) == walked)
    var next = List<Spot>()
    for at in ring {
      for (across, down) in [(2, 0), (1, 1), (-1, 1), (-2, 0), (-1, -1), (1, -1)] {
        neighbor = spot_at(column_of(at) + across, row_of(at) + down) else continue
        if not seen.has(neighbor) { next.push(neighbor) }
        _ = seen.add(neighbor)
      }
    }

    ring = next
    walked += 1
  }

  expect seen.size == spot_count
}
