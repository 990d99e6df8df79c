import ./sample_caves { spot, two_pillar_hall }

test "the solver finds the one order that wins" {
  expect solve(Game(two_pillar_hall(), 2)) == [spot(11, 5), spot(21, 5)]
}

test "the solver finds nothing with too few strikes, or once the bats are awake" {
  expect solve(Game(two_pillar_hall(), 1)) is none
  lost = after_strike(Game(two_pillar_hall(), 2), spot(21, 5)) else panic("refused")
  expect solve(lost) is none
}

test "the solver wastes no strike" {
  var cave = two_pillar_hall()
  cave.tiles[spot(3, 3)].ground = :pillar
  expect solve(Game(cave, 3)) == [spot(11, 5), spot(21, 5)]
}

test "a hint names each strike in turn, and none once the game is lost or won" {
  start = Game(two_pillar_hall(), 2)
  expect next_strike(start) == spot(11, 5)
  halfway = after_strike(start, spot(11, 5)) else panic("refused")
  expect next_strike(halfway) == spot(21, 5)
  for game in [start, halfway] {
    expect next_strike(after_strike(game, spot(21, 5)) else panic("refused")) is none
  }
}
