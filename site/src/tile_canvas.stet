// What the cave's canvas and the draft's have in common: their measure and their keys.
import browser
import ./cursor { Arrow }
import ./drawing/viewport { Viewport }

// The page shows one of the two at a time.
pub fn measure() -> Viewport { Viewport.of(document.element(".board canvas")) }

// `on.arrow` is given the way to go on the grid, which may be turned on the screen.
pub view TileCanvas(on.arrow: Arrow, on.enter, ...canvas) {
  fn press_key(event: KeyEvent) {
    if cursor.arrow_of(event.key) is some(arrow) {
      on.arrow(arrow.on_grid(measure().is_turned()))
    } else if event.key is "Enter" | " " {
      // A key that's held on the ending's card, or on "Let them fall", goes on repeating here.
      if not event.repeat { on.enter() }
    } else {
      return
    }

    event.prevent_default()
  }

  <canvas role="application" tabindex="0" on.keydown={press_key(event)} ...></canvas>
}
