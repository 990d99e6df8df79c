// Searches for a way to win, for hints and for checking caves.
import ./game { Game }
import ./grid { Spot }

// The game after a strike, or none if it can't be made.
pub fn after_strike(game: Game, pillar: Spot) -> Game? {
  var next = copy game
  _ = next.strike(pillar) catch _ { return none }
  next
}

// A shortest list of strikes that wins from here, or none if the game can no longer be won.
pub fn solve(game: Game) -> List<Spot>? {
  for depth in 0..=game.strikes_left {
    if solve_within(game, depth) is some(line) { return line }
  }

  none
}

fn solve_within(game: Game, depth: Int) -> List<Spot>? {
  if game.outcome() == :won { return [] }
  if depth == 0 or game.outcome() != :playing { return none }
  for pillar in game.cave.pillars() {
    next = after_strike(game, pillar) else continue
    if solve_within(next, depth - 1) is some(rest) { return [pillar] + rest }
  }

  none
}
