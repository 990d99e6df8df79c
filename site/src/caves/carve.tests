import ../rules/support

test "a carved cave stands, keeps off the edge, and is all one piece" (seed: u16) {
  var rng = random.new(seed)
  cave = carve(edit rng)
  hollow = cave.spots_where(tile => tile.ground != :wall)
  expect support.is_stable(cave) and hollow.all(grid.is_inland)

  var reached = hollow[..1].list(), explored = 0
  while explored < reached.size {
    from = reached[explored]
    reached.append(hollow.filter(it => grid.distance(from, it) == 1 and not reached.has(it)))
    explored += 1
  }

  expect reached.size == hollow.size
}
