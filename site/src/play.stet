// The cave that's being played, and what the player can do to it.
import extra/undo
import ./caves/levels { Level }
import ./rules/game { Game }
import ./rules/grid { Spot }
import ./wording

pub var level = levels.load(1)
pub var game = levels.load(1).start
var history = undo.History<Game>.new()

// What the last strike did.
pub var report = ""

pub live outcome = @game.outcome()
pub live can_undo = @history.can_undo()

pub fn can_strike(spot: Spot) -> Bool {
  @outcome == :playing and @game.cave.tiles[spot].is_pillar()
}

pub fn strike(pillar: Spot) {
  if not can_strike(pillar) { return }
  @history.record(@game)
  stages = @game.strike(pillar)
  @report = wording.report(@level.letter_of(pillar), stages)
}

pub fn undo_strike() {
  if @history.undo(edit @game) { @report = "" }
}

pub fn restart() {
  @game = @level.start
  @history.clear()
  @report = ""
}
