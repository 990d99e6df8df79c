// The cave that's being played, and what the player can do to it.
import ./attempt { Attempt }
import ./caves/wild
import ./progress
import ./rules/game { Outcome }
import ./rules/grid { Spot }
import ./scene { Scene }
import ./sound
import ./wording

const tremor_time = 800ms
const wave_time = 1200ms

// What's kept is read only as the page opens, so play in another tab never changes this.
var current = progress.place_to_resume()
pub live origin = @current.origin
pub live is_made = @origin is :made(_) | :shared(_)
pub live level = @current.level
pub live game = @current.game

// While a collapse plays out, the scene is behind the game.
pub var scene = Scene { cave: @game.cave }

// What the last strike did.
pub var report = ""

pub live is_collapsing = show_collapse.running
pub live is_exploring = explore.running
pub live is_busy = @is_collapsing or @is_exploring
pub live outcome = if @is_busy { Outcome.playing } else { @game.outcome() }
pub live can_undo = not @current.strikes.is_empty()

// At rest, the cave that's drawn is the one that's played, and just its strikes can be undone.
tested claim @is_collapsing or @scene.cave == @game.cave
tested claim @can_undo == (@game.strikes_left < @game.strikes_allowed)

pub fn can_strike(spot: Spot) -> Bool {
  not @is_busy and @outcome == :playing and @game.cave.tiles[spot].is_pillar()
}

pub fn strike(pillar: Spot) {
  if not can_strike(pillar) { return }
  replay = @current.strike(pillar)
  progress.keep(@current)
  @report = ""
  if @game.outcome() == :won and @level.number is some(number) { progress.finish(number) }
  show_collapse(replay.scenes, wording.report(@level.letter_of(pillar), replay))
}

action show_collapse(scenes: List<Scene>, summary: Text) {
  restart if running

  for next in scenes {
    @scene = next
    sound.play_scene(next)
    await sleep(if next.wave == 0 { tremor_time } else { wave_time })
  }

  @report = summary
  sound.play_ending(@game.outcome())
}

pub fn undo_strike() {
  if @can_undo { rewind(@current.strikes.size - 1) }
}

pub fn restart() {
  if @can_undo { rewind(0) }
}

fn rewind(count: Size) {
  @current.rewind(count)
  keep_and_show()
}

pub fn enter(take next: Attempt) {
  explore.stop()
  @current = next
  keep_and_show()
}

// Looks for a wild cave, and lets the page draw between tries.
pub action explore() {
  skip if running

  loop {
    await sleep(30ms)
    seed = Random.below(wild.seed_count)
    @current = Attempt.begin(:wild(seed)) else continue
    progress.keep_wild(seed)
    return keep_and_show()
  }
}

// Follows any change to the attempt but a strike, so the roof is at rest at once.
fn keep_and_show() {
  progress.keep(@current)
  show_collapse.stop()
  @scene = Scene { cave: @game.cave }
  @report = ""
}
