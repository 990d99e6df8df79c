// What the cave's canvas and the draft's have in common: their measure and their keys.
import browser
import ./aim
import ./cursor
import ./drawing/viewport { Viewport }
import ./rules/grid { Spot }

// The page shows one of the two at a time.
pub fn measure() -> Viewport { Viewport.of(document.element(".board canvas")) }

// The arrows move the aim, and Enter or Space sends `on.enter` the tile that's picked.
pub view TileCanvas(on.enter: Spot, ...canvas) {
  fn press_key(event: KeyEvent) {
    if cursor.arrow_of(event.key) is some(arrow) {
      aim.nudge(arrow.on_grid(measure().is_turned()))
    } else if event.key is "Enter" | " " {
      // A key that's held on the ending's card, or on "Let them fall", goes on repeating here.
      if not event.repeat and aim.spot is some(spot) { on.enter(spot) }
    } else {
      return
    }

    event.prevent_default()
  }

  <canvas role="application" tabindex="0" on.keydown={press_key(event)} ...></canvas>
}
