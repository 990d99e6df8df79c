// The caves that players make.
import ../making/code
import ../making/draft { Draft, keeps_the_limits }
import ../making/verdict { start_of }
import ../rules/game { Game }
import ../rules/solver { can_be_won }
import ../rules/support { is_stable }
import ./levels { Level }

// A made cave stands by itself, keeps the limits, has ferns and bats, and can be won.
pub spec fn is_as_promised(level: Level) -> Bool {
  is_stable(level.start.cave)
    and keeps_the_limits(level.start.cave)
    and level.name.char_count() <= 24
    and 1 <= level.start.strikes_left <= 4
    and verdict.has_life(level.start.cave)
    and can_be_won(level.start)
}

// Returns none unless the text is the code of a draft that has an answer. It may come from anyone.
pub fn load(text: Str) -> Level? {
  claim if result is some(level) { is_as_promised(level) and level.number is none }
  claim (result is not none)
    == (code.read(text) is some(draft) and start_of(draft) is some(start) and can_be_won(start))
  claim if result is some(level) {
    code.read(text) is some(draft)
      and level.name == draft.title()
      and start_of(draft) == level.start
  }

  draft = try code.read(text)
  start = try start_of(draft)
  if solver.solve(start) is none { return none }
  advice = "Made by hand, and it can be won."
  Level { number: none, name: draft.title(), advice, start }
}
