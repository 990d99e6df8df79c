// A nudge for a player who's stuck.
import ./aim
import ./play
import ./rules/game { Game }
import ./rules/solver

data Hint { game: Game, text: Text }

var latest: Hint? = none

pub live is_offered = not play.is_busy and play.outcome == :playing

// A hint is only true of the position that it was given for, once the roof has settled.
pub live text = if @is_offered and @latest is some(hint) and hint.game == play.game {
  hint.text
} else {
  ""
}

pub action ask() {
  skip if running

  if not @is_offered { return }

  // The search can take a moment, so let the page say so first.
  @latest = Hint { game: play.game, text: "Sounding the roof…" }
  await sleep(50ms)
  if @text.is_empty() {
    // The player has moved on, and mustn't find it half finished after an Undo.
    @latest = none
    return
  }

  pillar = solver.next_strike(play.game)
  aim.point_out_hint(pillar)
  advice = match pillar {
    some(spot) => "Try pillar {play.level.letter_of(spot)}."
    none => "There's no way to win from here. Undo a strike."
  }

  @latest = Hint { game: play.game, text: advice }
}
