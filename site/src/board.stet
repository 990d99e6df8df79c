// The canvas that shows the cave.
import browser
import ./aim
import ./drawing/frame { Timing }
import ./drawing/marks
import ./drawing/rockfall
import ./drawing/surface { Scenery, Surface }
import ./play
import ./rules/grid { Spot }
import ./tile_canvas { TileCanvas, measure }

live scenery = Scenery.played(play.level.start.cave, play.scene.cave)

fn animate(canvas: HTMLCanvasElement) {
  var surface = Surface.of(canvas) else return
  var scene = play.scene, scene_began = 0.0
  loop {
    now = await Window.next_frame() / 1000.0
    if scene != play.scene { (scene, scene_began) = (play.scene, now) }
    is_calm = Window.matches_media("(prefers-reduced-motion: reduce)")
    timing = if is_calm { frame.standstill } else { Timing { now, age: now - scene_began } }
    pencil =
      surface.begin_frame(@scenery, jolt: rockfall.jolt(scene.change.fallen.size, timing.age))
    frame.draw(pencil, scene, timing)
    if aim.findings is some(found) { marks.draw(pencil, play.game.cave, found) }
  }
}

fn spot_under(event: PointerEvent) -> Spot? {
  viewport = measure()
  @scenery.fit(viewport).spot_under(viewport.point_of(event))
}

// A press on its way to being a click. A click's own position is rounded, so `spot` is where a
// finger landed or a button was let go.
data Press { spot: Spot? = none, is_tap: Bool = false, picked_before: Spot? = none }

// A finger can't hover, and nor can every pen, so a tap strikes only a pillar that was already
// picked. A first tap just shows what would fall.
fn Press.may_strike(self, spot: Spot) -> Bool { not @is_tap or @picked_before == spot }

pub view Board() {
  var press = Press {}

  fn begin_press(event: PointerEvent) {
    is_tap = aim.is_finger_or_pen(event)
    @press = Press { spot: spot_under(event), is_tap, picked_before: aim.spot }
  }

  fn click() {
    aim.point_at(@press.spot.take())
    if aim.spot is some(spot) and @press.may_strike(spot) { play.strike(spot) }
  }

  <div
    class="board"
    class.over-pillar={aim.spot is some(spot) and play.can_strike(spot)}
    role="presentation"
    on.pointermove={if not event.touch { aim.point_at(spot_under(event)) }}
    on.pointerleave={aim.leave(event)}
    on.pointerdown={begin_press(event)}
    on.pointerup={if not event.touch { @press.spot = spot_under(event) }}
    on.click={click()}
  >
    <TileCanvas
      id="cave"
      aria-label="The cave from above"
      aria-description="Use the arrow keys to survey tiles, and Enter to knock out a pillar."
      on.enter={play.strike(value)}
      on.mount={await animate(element)}
    />
  </div>
}
