fn tile_at(cave: Cave, column: Int, row: Int) -> Tile {
  cave.tiles[grid.spot_at(column, row) else panic("not a tile")]
}

test "a chart gives each tile its roof and what's under it" {
  cave = read("######\n ##3P2C1f##\n##1b2.1:()##")
  expect tile_at(cave, 3, 1) == Tile { ground: :pillar, thickness: 3 }
  expect tile_at(cave, 5, 1) == Tile { ground: :cracked_pillar, thickness: 2 }
  expect tile_at(cave, 7, 1) == Tile { ground: :floor, life: :fern }
  expect tile_at(cave, 2, 2) == Tile { ground: :floor, life: :roost }
  expect tile_at(cave, 4, 2) == Tile { ground: :floor, thickness: 2, rubble: 1 }
  expect tile_at(cave, 6, 2) == Tile { ground: :floor, rubble: 2 }
  expect tile_at(cave, 8, 2) == Tile { ground: :floor, has_fallen: true, rubble: 1 }
  expect cave.spots_where(tile => tile.ground != :wall).size == 7
}

test "a chart is refused if it has an unknown tile, or touches the edge" {
  expect read("####\n ##4 ##") fails BadChart { row: 1, column: 3 }
  expect read("####\n ##1x##") fails BadChart { row: 1, column: 3 }
  expect read("##1 ##") fails BadChart { row: 0, column: 2 }
  expect read("####\n 1 ##") fails BadChart { row: 1, column: 1 }
}
