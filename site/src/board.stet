// The canvas that shows the cave.
import browser
import ./aim
import ./cursor
import ./layout { Layout }
import ./paint/brush { Brush }
import ./paint/frame { Timing }
import ./paint/marks
import ./paint/rockfall
import ./paint/surface { Viewport, viewport_of }
import ./paint/terrain
import ./play
import ./rules/cave { Cave }
import ./rules/grid { Spot }
import ./scene { Scene }

var is_turned = false

// All that the backdrop is painted from, so it's out of date just when this changes. The pillars
// take their letters from `start`.
data Scenery { start: Cave, scene: Scene, viewport: Viewport }

fn scenery_of(canvas: HTMLCanvasElement) -> Scenery {
  Scenery { start: play.level.start.cave, scene: play.scene, viewport: viewport_of(canvas) }
}

fn animate(canvas: HTMLCanvasElement) {
  pen = canvas.get_context("2d") else return
  backdrop = surface.backdrop_for(canvas)
  var shown = scenery_of(canvas), scene_began = 0.0
  var fitted = repaint_terrain(canvas, backdrop, shown)
  loop {
    now = await Window.next_frame() / 1000.0
    wanted = scenery_of(canvas)
    if shown != wanted {
      if shown.scene != wanted.scene { scene_began = now }
      shown = wanted
      fitted = repaint_terrain(canvas, backdrop, shown)
    }

    is_calm = Window.matches_media("(prefers-reduced-motion: reduce)")
    timing = if is_calm { frame.standstill } else { Timing { now, age: now - scene_began } }
    paint_frame(Brush { pen, layout: fitted }, backdrop, shown.viewport.pixel_ratio, timing)
  }
}

// Paints the terrain on the backdrop, and returns where the tiles went.
fn repaint_terrain(
  canvas: HTMLCanvasElement,
  backdrop: HTMLCanvasElement,
  scenery: Scenery,
) -> Layout {
  fitted = scenery.viewport.fit(scenery.scene.cave)
  @is_turned = fitted.is_turned
  brush = surface.prime(canvas, backdrop, scenery.viewport, fitted) else return fitted
  terrain.paint(brush, scenery.start, scenery.scene.cave)
  fitted
}

fn paint_frame(brush: Brush, backdrop: HTMLCanvasElement, pixel_ratio: F64, timing: Timing) {
  jolt = rockfall.jolt(play.scene.change.fallen.size, timing.age)
  brush.pen.set_transform(1, 0, 0, 1, jolt.x * pixel_ratio, jolt.y * pixel_ratio)
  brush.pen.draw_image(backdrop, 0, 0)
  brush.use_map_units(pixel_ratio)
  brush.pen.translate(jolt.x / brush.layout.scale, jolt.y / brush.layout.scale)
  frame.paint(brush, play.scene, timing)
  if aim.findings is some(found) { marks.paint(brush, play.game.cave, found) }
}

fn spot_under(event: PointerEvent) -> Spot? {
  viewport = viewport_of(document.element("canvas#cave"))
  viewport.fit(play.scene.cave).spot_under(viewport.point_of(event))
}

fn press_key(event: KeyEvent) {
  if cursor.arrow_of(event.key) is some(arrow) {
    aim.nudge(arrow, @is_turned)
  } else if event.key is "Enter" | " " {
    // A key that's held on the ending's card goes on repeating here.
    if not event.repeat and aim.spot is some(spot) { play.strike(spot) }
  } else {
    return
  }

  event.prevent_default()
}

pub view Board() {
  // A finger can't hover, and nor can every pen, so a tap strikes only a pillar that was already
  // picked. A first tap just shows what would fall.
  var is_tap = false
  var picked_before_press: Spot? = none

  // A click's own position is rounded, so this is where a finger landed or a button was let go.
  var clicked: Spot? = none

  fn press(event: PointerEvent) {
    @is_tap = aim.is_finger_or_pen(event)
    @picked_before_press = aim.spot
    @clicked = spot_under(event)
  }

  fn choose() {
    aim.point_at(@clicked.take())
    spot = aim.spot else return
    if not @is_tap or @picked_before_press == spot { play.strike(spot) }
  }

  <div
    class="board"
    class.over-pillar={aim.spot is some(spot) and play.can_strike(spot)}
    role="presentation"
    on.pointermove={if not event.touch { aim.point_at(spot_under(event)) }}
    on.pointerleave={aim.leave(event)}
    on.pointerdown={press(event)}
    on.pointerup={if not event.touch { @clicked = spot_under(event) }}
    on.click={choose()}
  >
    <canvas
      id="cave"
      role="application"
      aria-label="The cave from above"
      aria-description="Use the arrow keys to survey tiles, and Enter to knock out a pillar."
      tabindex="0"
      on.keydown={press_key(event)}
      on.mount={await animate(element)}
    ></canvas>
  </div>
}
