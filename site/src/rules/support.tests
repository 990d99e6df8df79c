import ./sample_caves { hall, spot }

test "a wall holds two tiles, and not the third" {
  cave = hall()
  expect path_to_support(cave, spot(15, 3)) == [spot(15, 3), spot(14, 2)]
  expect path_to_support(cave, spot(14, 4)) == [spot(14, 4), spot(13, 3), spot(12, 2)]
  expect path_to_support(cave, spot(15, 5)) is none
  expect is_loose(cave, spot(15, 5)) and not is_stable(cave)
}

test "the roof over a pillar rests on it, and the nearest support is the one that's shown" {
  var cave = hall()
  cave.tiles[spot(15, 5)].ground = :pillar
  expect path_to_support(cave, spot(15, 5)) == [spot(15, 5)]
  expect path_to_support(cave, spot(14, 4)) == [spot(14, 4), spot(15, 5)]
  expect path_to_support(cave, spot(19, 5)) == [spot(19, 5), spot(17, 5), spot(15, 5)]
  expect is_loose(cave, spot(21, 5))
}

test "a heap is a support once it's three high" {
  height = each(1, 2, 3, 4)
  var cave = hall()
  cave.tiles[spot(15, 5)].has_fallen = true
  cave.tiles[spot(15, 5)].rubble = height
  expect is_loose(cave, spot(19, 5)) == (height < 3)
}

test "support doesn't cross a hole" {
  var cave = hall()
  cave.tiles[spot(15, 5)].ground = :pillar
  cave.tiles[spot(17, 5)].has_fallen = true
  expect is_loose(cave, spot(19, 5))
  expect not is_loose(cave, spot(11, 5))
}

// The tile is two from the wall as the crow flies, but both tiles between them are open sky.
test "a wall doesn't hold roof across a skylight" {
  var cave = hall()
  expect is_held_by_a_wall(cave, spot(14, 4)) and not is_held_by_a_wall(cave, spot(15, 5))
  cave.tiles[spot(13, 3)].has_fallen = true
  expect is_held_by_a_wall(cave, spot(14, 4))
  cave.tiles[spot(15, 3)].has_fallen = true
  expect is_loose(cave, spot(14, 4)) and not is_held_by_a_wall(cave, spot(14, 4))

  // Nor does a pillar or a heap count as a wall.
  cave.tiles[spot(15, 3)].rubble = 3
  cave.tiles[spot(16, 4)].ground = :pillar
  expect not is_held_by_a_wall(cave, spot(14, 4))
}
