import ./rules/sample_caves { hall, spot }

test "each wave trembles in one scene and falls in the next" {
  var cave = hall()
  cave.tiles[spot(11, 5)].ground = :pillar
  cave.tiles[spot(21, 5)].ground = :cracked_pillar
  cave.tiles[spot(25, 5)].life = :fern
  var game = Game(cave, 1)
  replay = strike_and_replay(edit game, spot(11, 5))
  expect replay.total.fallen.size == 10 and replay.total.heaps == []
  scenes = replay.scenes
  (west, east) =
    ([7, 9, 11, 13, 15].map(x => spot(x, 5)), [17, 19, 21, 23, 25].map(x => spot(x, 5)))
  expect scenes.map(it => it.trembling) == [west, east, []]
  expect scenes.map(it => it.change.fallen) == [[], west, east]
  expect scenes.map(it => it.change.snapped) == [[spot(11, 5)], [spot(21, 5)], []]
  expect scenes[2].cave == game.cave
}
