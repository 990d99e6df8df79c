// Searches for a way to win, for hints and for checking caves.
import ./cave { Cave }
import ./game { Game, is_strike }
import ./grid { Spot }

// The game after a strike, or none if it can't be made.
pub fn after_strike(game: Game, pillar: Spot) -> Game? {
  claim (result is none) == not (game.outcome() == :playing and game.cave.tiles[pillar].is_pillar())
  claim if result is some(next) {
    next.strikes_left == game.strikes_left - 1
      and any stages: [Cave] { is_strike(game.cave, pillar, stages, next.cave) }
  }

  var next = copy game
  _ = next.strike(pillar) catch _ { return none }
  next
}

// An *answer* is a list of strikes that can all be made, in that order, and that leave the game
// won.
pub spec fn is_answer(game: Game, line: [Spot]) -> Bool {
  claim if result { line.size <= game.strikes_left }

  pillar = line.first() else return game.outcome() == :won
  next = after_strike(game, pillar) else return false
  is_answer(next, line[1..])
}

pub spec fn can_be_won(game: Game) -> Bool {
  any line: [Spot] { is_answer(game, line) }
}

// The pillar for a hint to name, or none if there's nothing left to try.
pub fn next_strike(game: Game) -> Spot? {
  claim if game.outcome() != :won { (result is none) == not can_be_won(game) }

  // Taking a hint never wakes the bats, or spoils the attempt in any other way.
  claim if result is some(pillar) {
    after_strike(game, pillar) is some(next) and next.outcome() != :bats_woken and can_be_won(next)
  }

  solve(game)?.first()
}

// A shortest answer, or none if the game can no longer be won.
pub fn solve(game: Game) -> List<Spot>? {
  claim if result is some(answer) { is_answer(game, answer) }
  claim every line: [Spot] {
    if is_answer(game, line) { result is some(answer) and answer.size <= line.size }
  }

  claim terminates

  for depth in 0..=game.strikes_left {
    if solve_within(game, depth) is some(line) { return line }
  }

  none
}

fn solve_within(game: Game, depth: Size) -> List<Spot>? {
  claim if result is some(answer) { is_answer(game, answer) and answer.size <= depth }
  claim if result is none {
    every line: [Spot] {
      if is_answer(game, line) { line.size > depth }
    }
  }

  decreases depth

  if game.outcome() == :won { return [] }
  if depth == 0 or game.outcome() != :playing { return none }
  pillars = game.cave.pillars()
  for at, pillar in pillars {
    // No answer that's short enough begins with a pillar that has been tried.
    invariant every line: [Spot] {
      if is_answer(game, line) and line.size <= depth { not pillars[..at].has(line[0]) }
    }

    next = after_strike(game, pillar) else continue
    if solve_within(next, depth - 1) is some(rest) { return [pillar] + rest }
  }

  none
}

pub spec fn has_no_repeats(lines: [List<Spot>]) -> Bool {
  every later in 0..lines.size {
    every earlier in 0..later { lines[earlier] != lines[later] }
  }
}

// Every answer that there is, once each.
pub fn answers(game: Game) -> List<List<Spot>> {
  claim every line: List<Spot> { result.has(line) == is_answer(game, line) }
  claim has_no_repeats(result)
  decreases game.strikes_left

  if game.outcome() == :won { return [[]] }
  var found = List<List<Spot>>()
  pillars = game.cave.pillars()
  for at, pillar in pillars {
    invariant every line: List<Spot> {
      found.has(line) == (is_answer(game, line) and pillars[..at].has(line[0]))
    }

    next = after_strike(game, pillar) else continue
    found.append(each_after(pillar, answers(next)))
  }

  found
}

fn each_after(first: Spot, rests: [List<Spot>]) -> List<List<Spot>> {
  claim every line: List<Spot> {
    result.has(line) == (line.size >= 1 and line[0] == first and rests.has(line[1..].list()))
  }

  rests.map(rest => [first] + rest)
}
