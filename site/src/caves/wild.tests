test "a wild cave turns up soon, and is won in three strikes and no fewer" {
  set_time_limit(120s)
  first_seed = each(0..12) * 1000
  level = List.filled_by(12, i => first_seed + i).filter_map(attempt).first() else panic("no cave")
  answer = solver.solve(level.start) else panic("no answer")
  var game = copy level.start
  for pillar in answer { _ = game.strike(pillar) }
  expect game.outcome() == :won and game.strikes_left == 0
  expect solver.solve(Game(level.start.cave, 2)) is none
}
