// Every three strikes that win, by their letters. This doesn't use the solver.
fn plain_answers(level: Level) -> List<Text> {
  pillars = level.start.cave.pillars()
  var found = List<Text>()
  for first in pillars {
    for second in pillars {
      for third in pillars {
        if wins(level.start, [first, second, third]) {
          found.push([first, second, third].map(it => level.letter_of(it)).join(""))
        }
      }
    }
  }

  found
}

fn wins(take game: Game, line: [Spot]) -> Bool {
  for pillar in line {
    _ = game.strike(pillar) catch _ { return false }
  }

  game.outcome() == :won
}

fn reversible(answers: [Text]) -> List<Text> {
  answers.filter(it => answers.has(it.bytes.reversed().utf8_lossy()))
}

// This seed once gave a cave that EBG and GBE both won. Its first answer, BEG, failed backward.
test "a cave is passed over if a later answer wins backward" {
  found = plain_answers(generate(673115) else panic("no cave"))
  expect not found.is_empty() and reversible(found) == []
}

test "a wild cave has an answer, and none wins backward" (seed: u32) {
  set_time_limit(120s)
  found = plain_answers(generate(seed) else return)
  expect not found.is_empty() and reversible(found) == []
}

test "a wild cave turns up soon, and is won in three strikes and no fewer" {
  set_time_limit(120s)
  first_seed = each(0..12) * 1000
  level = List.filled_by(12, i => first_seed + i).filter_map(generate).first() else panic("no cave")
  answer = solver.solve(level.start) else panic("no answer")
  var game = copy level.start
  for pillar in answer { _ = game.strike(pillar) }
  expect game.outcome() == :won and game.strikes_left == 0
  expect solver.solve(Game(level.start.cave, 2)) is none
}
