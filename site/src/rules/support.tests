import ./samples { hall, spot }

test "a wall holds two tiles, and not the third" {
  cave = hall()
  expect path_to_support(cave, spot(15, 3)) == [spot(15, 3), spot(14, 2)]
  expect path_to_support(cave, spot(14, 4)) == [spot(14, 4), spot(13, 3), spot(12, 2)]
  expect path_to_support(cave, spot(15, 5)) is none
  expect is_loose(cave, spot(15, 5)) and not is_stable(cave)
}

test "the roof over a pillar rests on it, and the nearest support is the one that's shown" {
  var cave = hall()
  cave.tiles[spot(15, 5)].ground = :pillar
  expect path_to_support(cave, spot(15, 5)) == [spot(15, 5)]
  expect path_to_support(cave, spot(14, 4)) == [spot(14, 4), spot(15, 5)]
  expect path_to_support(cave, spot(19, 5)) == [spot(19, 5), spot(17, 5), spot(15, 5)]
  expect is_loose(cave, spot(21, 5))
}

test "a heap is a support once it's three high" {
  height = each(1, 2, 3, 4)
  var cave = hall()
  cave.tiles[spot(15, 5)].has_fallen = true
  cave.tiles[spot(15, 5)].rubble = height
  expect is_loose(cave, spot(19, 5)) == (height < 3)
}

test "support doesn't cross a hole" {
  var cave = hall()
  cave.tiles[spot(15, 5)].ground = :pillar
  cave.tiles[spot(17, 5)].has_fallen = true
  expect is_loose(cave, spot(19, 5))
  expect not is_loose(cave, spot(11, 5))
}
