// The canvas on which the draft is painted.
import browser
import ./aim
import ./double_press
import ./drawing/marks
import ./drawing/surface { Scenery, Surface }
import ./editor
import ./layout { Point }
import ./maker
import ./rules/grid { Spot }
import ./tile_canvas { TileCanvas, measure }

live scenery = Scenery.drafted(editor.draft.cave)

// Nothing moves here, so a frame is drawn only when there's something new to show.
fn keep_drawn(canvas: HTMLCanvasElement) {
  var surface = Surface.of(canvas) else return
  var marked: Spot? = none
  loop {
    _ = await Window.next_frame()
    if marked == aim.spot and not surface.is_stale(@scenery) { continue }
    marked = aim.spot
    pencil = surface.begin_frame(@scenery)
    if aim.findings is some(found) { marks.draw(pencil, editor.draft.cave, found) }
  }
}

fn extend_stroke(spots: [Spot]) {
  if maker.brush is some(brush) { editor.apply(:paint(brush, spots)) }
}

fn paint_one(spot: Spot) {
  editor.begin_stroke()
  extend_stroke([spot])
}

// The pointer that's painting, and where it last was.
data Drag { pointer: Int, at: Point }

pub view Easel() {
  var drag: Drag? = none

  fn press(event: PointerEvent) {
    // On a Mac, Ctrl and a click open a menu, and the release is never reported.
    if event.button != 0 or event.ctrl { return }
    if @drag is some(held) and held.pointer != event.id { return }
    @drag = Drag { pointer: event.id, at: measure().point_of(event) }
    editor.begin_stroke()
    move(event)
  }

  fn move(event: PointerEvent) {
    viewport = measure()
    (fitted, at) = (@scenery.fit(viewport), viewport.point_of(event))
    if @drag is some(held) {
      if held.pointer != event.id { return }
      extend_stroke(fitted.spots_along(held.at, at))
      @drag = Drag { pointer: event.id, at }
    }

    aim.point_at(fitted.spot_under(at))
  }

  fn lift(event: PointerEvent) {
    if @drag?.pointer == event.id { @drag = none }
  }

  <double_press.Guard
    class="board easel"
    role="presentation"
    on.press={press(value)}
    on.pointermove={move(event)}
    on.pointerup={lift(event)}
    on.pointercancel={lift(event)}
    on.pointerleave={aim.leave(event)}
  >
    <TileCanvas
      id="draft"
      aria-label="The draft from above"
      aria-description="Use the arrow keys to move over tiles, and Enter to paint."
      on.enter={paint_one(value)}
      on.mount={await keep_drawn(element)}
    />
  </double_press.Guard>
}
