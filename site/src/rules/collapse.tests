import ./cave { Ground, Thickness }
import ./sample_caves { hall, spot }

// Only the tiles in columns 7 to 25 of row 5 depend on these pillars.
fn hall_with(pillars: [(Int, Ground)]) -> Cave {
  var cave = hall()
  for (column, ground) in pillars { cave.tiles[spot(column, 5)].ground = ground }
  cave
}

fn columns_by_wave(cave: Cave) -> List<List<Int>> {
  all = stages(cave)
  List.filled_by(all.size - 1, i => change_between(all[i], all[i + 1]).fallen.map(grid.column_of))
}

test "a stable cave has no waves" {
  expect columns_by_wave(hall_with([(11, :pillar), (21, :cracked_pillar)])) == []
}

test "a heap comes too late for the tiles that fall with it" {
  var cave = hall_with([(21, :pillar)])
  cave.tiles[spot(11, 5)].thickness = 3
  expect columns_by_wave(cave) == [[7, 9, 11, 13, 15]]
}

test "a slab adds its thickness to the rubble that was there" {
  var cave = hall_with([(21, :pillar)])
  cave.tiles[spot(9, 5)] = Tile { ground: :floor, thickness: 2, rubble: 1 }
  cave.tiles[spot(11, 5)] = Tile { ground: :floor, thickness: 2 }
  after = after_wave(cave)
  expect [7, 9, 11, 17].map(column => after.tiles[spot(column, 5)].rubble) == [1, 3, 2, 0]
  expect change_between(cave, after).heaps == [spot(9, 5)]
}

test "a cracked pillar snaps, and its roof comes down in the next wave" {
  cave = hall_with([(21, :cracked_pillar)])
  expect change_between(cave, after_wave(cave)).snapped == [spot(21, 5)]
  expect columns_by_wave(cave) == [[7, 9, 11, 13, 15], [17, 19, 21, 23, 25]]
}

test "a cracked pillar stands if the slabs land four tiles away" {
  expect columns_by_wave(hall_with([(19, :pillar), (21, :cracked_pillar)])) == [[7, 9, 11, 13]]
}

test "a heap from one wave holds roof in the next" {
  var cave = hall_with([(21, :cracked_pillar)])
  cave.tiles[spot(15, 5)].thickness = 3
  expect columns_by_wave(cave) == [[7, 9, 11, 13, 15], [21, 23, 25]]
}

// A plain model of one wave, which spreads support outward by distance and knows nothing of paths.
fn plainly_falling(cave: Cave) -> List<Spot> {
  roof = cave.spots_where(it => it.ground != :wall and not it.has_fallen)
  var held = cave.spots_where(it => it.ground != :floor or it.rubble >= 3)
  for _ in 0..2 {
    reached = roof.filter(it => held.any(other => grid.distance(it, other) == 1))
    held.extend(reached)
  }

  roof.filter(it => not held.has(it))
}

test "waves match a plain model" (changes: List<(u8, u8, Ground, Thickness, Bool)>) {
  var cave = Cave.solid_rock()
  for at in 0..grid.spot_count {
    if 2 <= grid.column_of(at) <= 20 and 1 <= grid.row_of(at) <= 9 {
      cave.tiles[at].ground = :floor
    }
  }

  floor = cave.spots_where(it => it.ground == :floor)
  for (high, low, ground, thickness, is_hole) in changes {
    has_fallen = is_hole and ground == :floor
    cave.tiles[floor[(Int(high) * 7 + low) % floor.size]] = Tile {
      ground,
      thickness,
      has_fallen,
      rubble: if has_fallen { thickness } else { 0 },
    }
  }

  all = stages(cave)
  for i, stage in all {
    expect change_between(stage, all.get(i + 1) else stage).fallen == plainly_falling(stage)
  }
}
