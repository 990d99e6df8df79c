import ./rules/cave { Ground }
import ./rules/game { Game }
import ./rules/sample_caves { hall, spot, two_pillar_hall }

// Strikes the west pillar of the hall, with thick slabs in these columns of its middle row.
fn report_with(east_pillar: Ground, thick_columns: [Int]) -> Text {
  var cave = hall()
  cave.tiles[spot(11, 5)].ground = :pillar
  cave.tiles[spot(21, 5)].ground = east_pillar
  cave.tiles[spot(25, 5)].life = :fern
  for column in thick_columns { cave.tiles[spot(column, 5)].thickness = 3 }
  var game = Game(cave, 1)
  report("A", scene.strike_and_replay(edit game, spot(11, 5)))
}

test report_with {
  :pillar, []               => "Pillar A is out. 5 tiles fell."
  :pillar, [7, 25]          => "Pillar A is out. 5 tiles fell, making 1 tall heap."
  :cracked_pillar, []       => "Pillar A is out. 10 tiles fell in 2 waves."
  :cracked_pillar, [15, 25] => "Pillar A is out. 8 tiles fell in 2 waves, making 2 tall heaps."
}

test "a pillar that holds nothing alone is forecast and reported as harmless" {
  var cave = two_pillar_hall()
  cave.tiles[spot(3, 3)].ground = :pillar
  level = Level { number: none, name: "", advice: "", start: Game(cave, 1) }
  change = survey.of(level.start, spot(3, 3)).forecast else panic("no forecast")
  expect forecast(level, change) == "Knock it out now, and nothing falls."
  var game = copy level.start
  expect report("A", scene.strike_and_replay(edit game, spot(3, 3)))
    == "Pillar A is out, and the roof held."
}

// What's said of a tile that's next to a cracked pillar.
fn finding_for(tile: Tile) -> Text {
  var cave = two_pillar_hall()
  cave.tiles[spot(11, 5)].ground = :cracked_pillar
  cave.tiles[spot(9, 5)] = tile
  cave.tiles[spot(7, 5)].has_fallen = true
  finding(cave, cave, survey.of(Game(cave, 1), spot(9, 5)))
}

test "a finding gives a slab's thickness, the rubble's height, and whether that holds roof" {
  expect finding_for(Tile { ground: :floor, thickness: 1, rubble: 2 })
    == "Roof 1 thick, over old rubble 2 high. Held by cracked pillar A, 1 tile away."
  expect finding_for(Tile { ground: :floor, has_fallen: true, rubble: 2 })
    == "A skylight over rubble 2 high, which is too low to hold roof."
  expect finding_for(Tile { ground: :floor, has_fallen: true, rubble: 3 })
    == "A skylight over a heap 3 high, which is tall enough to hold roof."
}
