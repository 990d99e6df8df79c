import ./sample_caves { hall, spot, two_pillar_hall }

test "a cave that would fall by itself is refused" {
  expect Game(hall(), 1) fails Refusal.unstable_cave
}

test "a cave that reaches the grid's edge is refused, and one that stops just short isn't" {
  (edge, inside) = each(
    (spot(1, 5), spot(2, 4)),
    (spot(61, 5), spot(60, 4)),
    (spot(40, 0), spot(41, 1)),
    (spot(40, 20), spot(41, 19)),
  )
  var cave = two_pillar_hall()
  cave.tiles[inside].ground = :floor
  expect Game(cave, 1) succeeds
  cave.tiles[edge].ground = :floor
  expect Game(cave, 1) fails Refusal.cave_at_the_edge
}

test "the right order lights both ferns and spares the roost" {
  var game = Game(two_pillar_hall(), 2)
  expect game.strike(spot(11, 5)).size == 2
  expect game.outcome() == :playing and game.strikes_left == 1
  _ = game.strike(spot(21, 5))
  expect game.outcome() == :won
  expect game.inspect(spot(19, 5)) == [spot(19, 5), spot(17, 5), spot(15, 5)]
  expect game.inspect(spot(15, 5)) is none
}

test "the wrong order wakes the bats, and that ends the game" {
  var game = Game(two_pillar_hall(), 2)
  _ = game.strike(spot(21, 5))
  expect game.outcome() == :bats_woken
  expect game.strike(spot(11, 5)) fails Refusal.game_over
}

test "only a pillar can be struck, once, and only while strikes are left" {
  var game = Game(two_pillar_hall(), 2)
  expect game.strike(spot(13, 5)) fails Refusal.not_a_pillar
  _ = game.strike(spot(11, 5))
  expect game.strike(spot(11, 5)) fails Refusal.not_a_pillar

  var short = Game(two_pillar_hall(), 1)
  _ = short.strike(spot(11, 5))
  expect short.outcome() == :out_of_strikes
  expect short.strike(spot(21, 5)) fails Refusal.game_over
}

test "woken bats lose the game, even as the last fern is lit by the last strike" {
  var game = Game(two_pillar_hall(), 1)
  _ = game.strike(spot(21, 5))
  expect game.outcome() == :bats_woken

  var cave = two_pillar_hall()
  cave.tiles[spot(9, 5)].life = :nothing
  var lit = Game(cave, 1)
  _ = lit.strike(spot(21, 5))
  expect lit.cave.tiles[spot(23, 5)].has_fallen and lit.outcome() == :bats_woken
}
