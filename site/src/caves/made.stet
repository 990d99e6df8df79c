// The caves that players make.
import ../making/code
import ../making/draft { Draft, keeps_the_limits }
import ../making/verdict { Verdict, start_of }
import ../rules/game { Game }
import ../rules/solver { can_be_won }
import ../rules/support { is_stable }
import ./levels { Level }

// A made cave stands by itself, keeps the limits, has ferns and bats, and can be won. It isn't over
// before the first strike.
pub spec fn is_as_promised(level: Level) -> Bool {
  is_stable(level.start.cave)
    and keeps_the_limits(level.start.cave)
    and level.name.char_count() <= 24
    and 1 <= level.start.strikes_left <= 4
    and verdict.has_life(level.start.cave)
    and can_be_won(level.start)
    and level.start.outcome() == :playing
}

// Returns none unless the text is the code of a draft that has an answer. It may come from anyone.
pub fn load(text: Str) -> Level? {
  claim if result is some(level) { is_as_promised(level) and level.number is none }
  claim (result is not none)
    == (code.read(text) is some(draft) and start_of(draft) is some(start) and can_be_won(start))
  claim if result is some(level) {
    code.read(text) is some(draft)
      and level.name == draft.title()
      and start_of(draft) == level.start
  }

  draft = try code.read(text)
  start = try start_of(draft)
  if solver.solve(start) is none { return none }
  advice = "Made by hand, and it can be won."
  Level { number: none, name: draft.title(), advice, start }
}

// What a maker counts on: a draft's code plays as just that draft, exactly when the maker offers
// it.
pub proof fn plays_as_it_was_made(made: Draft, shown: Verdict) {
  require verdict.is_true_of(shown, made)
  claim if load(code.write(made)) returns loaded {
    (loaded is not none) == (shown is :winnable(_, _))
      and if loaded is some(level) {
        level.name == made.title()
          and level.start.cave == made.cave
          and level.start.strikes_left == made.strikes_allowed
      }
  }

  code.reads_back(made, "")
  if shown is :unsupported(spots) { prove spots.has(spots[0]) }
}
