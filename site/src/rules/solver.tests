import ./samples { spot, two_pillar_hall }

test "the solver finds the one order that wins" {
  expect solve(Game(two_pillar_hall(), 2)) == [spot(11, 5), spot(21, 5)]
}

test "the solver finds nothing with too few strikes, or once the bats are awake" {
  expect solve(Game(two_pillar_hall(), 1)) is none
  lost = after_strike(Game(two_pillar_hall(), 2), spot(21, 5)) else panic("refused")
  expect solve(lost) is none
}

test "the solver wastes no strike" {
  var cave = two_pillar_hall()
  cave.tiles[spot(3, 3)].ground = :pillar
  expect solve(Game(cave, 3)) == [spot(11, 5), spot(21, 5)]
}
