// The canvas on which the draft is painted. It shows the whole grid, so that nothing moves as the
// cave grows.
import browser
import ./aim
import ./cursor
import ./double_press
import ./layout { Point }
import ./maker
import ./making/draft { whole_grid }
import ./paint/brush { Brush }
import ./paint/marks
import ./paint/plan
import ./paint/surface { Viewport, viewport_of }
import ./rules/cave { Cave }
import ./rules/grid { Spot }

fn measure() -> Viewport { viewport_of(document.element("canvas#draft")) }

// Nothing moves here, so a frame is painted only when there's something new to show.
fn keep_painted(canvas: HTMLCanvasElement) {
  pen = canvas.get_context("2d") else return
  backdrop = surface.backdrop_for(canvas)
  var shown: (Cave, Viewport)? = none, marked: Spot? = none
  loop {
    _ = await Window.next_frame()
    (cave, viewport) = (maker.draft.cave, viewport_of(canvas))
    is_new = shown != (cave, viewport)
    if not is_new and marked == maker.spot { continue }
    (shown, marked) = ((cave, viewport), maker.spot)
    brush = Brush { pen, layout: viewport.fit(whole_grid) }
    if is_new {
      plan.paint(surface.prime(canvas, backdrop, viewport, brush.layout) else return, cave)
    }

    pen.reset_transform()
    pen.draw_image(backdrop, 0, 0)
    brush.use_map_units(viewport.pixel_ratio)
    if maker.findings is some(found) { marks.paint(brush, cave, found) }
  }
}

fn press_key(event: KeyEvent) {
  if cursor.arrow_of(event.key) is some(arrow) {
    maker.nudge(arrow, measure().fit(whole_grid).is_turned)
  } else if event.key is "Enter" | " " {
    // A key that's held on "Let them fall" goes on repeating here.
    if not event.repeat and maker.spot is some(spot) {
      maker.begin_stroke()
      maker.extend_stroke([spot])
    }
  } else {
    return
  }

  event.prevent_default()
}

// The pointer that's painting, and where it last was.
data Drag { pointer: Int, at: Point }

pub view Easel() {
  var drag: Drag? = none

  fn press(event: PointerEvent) {
    // On a Mac, Ctrl and a click open a menu, and the release is never reported.
    if event.button != 0 or event.ctrl { return }
    if double_press.is_the_rest(event) { return }
    if @drag is some(held) and held.pointer != event.id { return }
    @drag = Drag { pointer: event.id, at: measure().point_of(event) }
    maker.begin_stroke()
    move(event)
  }

  fn move(event: PointerEvent) {
    viewport = measure()
    (fitted, at) = (viewport.fit(whole_grid), viewport.point_of(event))
    if @drag is some(held) {
      if held.pointer != event.id { return }
      maker.extend_stroke(fitted.spots_along(held.at, at))
      @drag = Drag { pointer: event.id, at }
    }

    maker.point_at(fitted.spot_under(at))
  }

  fn lift(event: PointerEvent) {
    if @drag?.pointer == event.id { @drag = none }
  }

  <div
    class="board easel"
    role="presentation"
    on.pointerdown={press(event)}
    on.pointermove={move(event)}
    on.pointerup={lift(event)}
    on.pointercancel={lift(event)}
    on.pointerleave={if not aim.is_finger_or_pen(event) { maker.point_at(none) }}
  >
    <canvas
      id="draft"
      role="application"
      aria-label="The draft from above"
      aria-description="Use the arrow keys to move over tiles, and Enter to paint."
      tabindex="0"
      on.keydown={press_key(event)}
      on.mount={await keep_painted(element)}
    ></canvas>
  </div>
}
