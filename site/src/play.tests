import random
import test_tabs { css, wait }
import ./caves/levels
import ./driver { goals, open_cave }
import ./rules/game { Game }
import ./rules/solver

with test_tabs

// The model is a plain stack of games, and the time that the last strike still needs to play out.
test "however strikes, undos, hints and reloads overlap a collapse, the strikes that stand show" {
  set_time_limit(120s)
  var rng = random.new(each(0..4))
  chosen = levels.load(8)
  pillars = chosen.start.cave.pillars()
  tab = open_cave(chosen.name)
  tab.set_frame_rate(1)
  var games: List<Game> = [chosen.start], falling_ms = 0
  for _ in 0..40 {
    now = games[games.size - 1]
    match rng.below(11) {
      0..=3 => {
        pillar = pillars[rng.below(pillars.size)]
        button = css(".pillars button", text: chosen.letter_of(pillar))
        next = if falling_ms > 0 { none } else { solver.after_strike(now, pillar) }
        expect tab.is_disabled(button) == (next is none)
        if next is some(struck) {
          tab.click(button)
          falling_ms = 800 + 1200 * waves_after(now, pillar)
          games.push(struck)
        }
      }
      4 | 5 => {
        is_restart = rng.chance(0.3)
        tab.press(if is_restart { "r" } else { "z" })
        games.truncate(if is_restart { 1 } else { max(games.size - 1, 1) })
        falling_ms = 0
      }
      6 => tab.press("h")
      7 if now.outcome() != :won => {
        tab.reload()
        falling_ms = 0
      }
      else => {
        wait(1500ms)
        falling_ms -= 1500
      }
    }

    shown = games[games.size - 1]
    is_over = falling_ms <= 0 and shown.outcome() != :playing
    expect tab.count(css(".ending")) == Int(is_over)
    expect tab.is_disabled("Undo") == (games.size == 1)
    if falling_ms <= 0 { expect goals(tab) == goals_of(shown) }
    if falling_ms > 0 or is_over { expect tab.texts(css(".hint")) == [""] }
  }
}

fn waves_after(take trial: Game, pillar: Spot) -> Int { trial.strike(pillar).size - 1 }

fn goals_of(shown: Game) -> List<Text> {
  lit = shown.cave.tiles.count(it => it.life == :fern and it.has_fallen)
  dark = shown.cave.tiles.count(it => it.life == :roost and not it.has_fallen)
  ["{lit}/3", "{dark}/2", "{shown.strikes_left}"]
}
