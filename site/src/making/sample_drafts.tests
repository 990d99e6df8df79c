// Drafts for the tests.
import ../caves/levels
import ../rules/grid { Spot }
import ../rules/sample_caves { pillar_of, spot }
import ./draft { Draft, Brush }

pub fn charted(number: levels.Number) -> Draft {
  level = levels.load(number)
  Draft.of(level.name, level.start.strikes_allowed, level.start.cave) else panic("over a limit")
}

// A charted cave after any painting, without the touches that are refused.
pub fn scribbled(number: levels.Number, touches: [(Spot, Brush)]) -> Draft {
  var draft = charted(number)
  for (at, brush) in touches {
    draft.paint(at, brush) catch _ {}
  }

  draft
}

// First Light with four strikes, and eight more pillars that hold nothing up.
pub fn crowded() -> Draft {
  var draft = charted(1)
  draft.strikes_allowed = 4
  draft.paint(spot(4, 2), :pillar)
  for column in 3..=15 by 2 { draft.paint(spot(column, 3), :pillar) }
  draft
}

// A charted cave as play leaves it after one strike, with all of its strikes still to make.
pub fn struck(number: levels.Number, letter: u8) -> Draft {
  draft = charted(number)
  var game = levels.load(number).start
  _ = game.strike(pillar_of(draft.cave, letter)) catch _ {
    panic("a first strike is never refused")
  }

  Draft.of(draft.name, draft.strikes_allowed, game.cave) else panic("over a limit")
}

// The ten tiles of A Shared Load that only pillar B holds, in reading order.
pub fn held_by_b() -> List<Spot> {
  [(16, 6), (18, 6), (15, 7), (17, 7), (14, 8), (16, 8), (18, 8), (15, 9), (17, 9), (16, 10)].map(
    ((column, row)) => spot(column, row)
  )
}

// A Shared Load with those ten painted as skylights, as it had to be done by hand.
pub fn opened_by_hand() -> Draft { scribbled(2, held_by_b().map(at => (at, Brush.skylight))) }
