// A canvas, and the hidden one behind it. The scenery has hundreds of shapes and seldom changes, so
// it's kept on that backdrop, and each frame begins as a copy of it.
import browser
import ../layout { Layout, Point }
import ../making/draft { whole_grid }
import ../rules/cave { Cave }
import ./colors
import ./pencil { Pencil }
import ./plan
import ./terrain
import ./viewport { Viewport }

// What keeps still on a canvas. In play, the pillars have the letters that they had in `start`.
pub type Scenery = played(start: Cave, cave: Cave) | drafted(Cave)

// A draft's canvas shows the whole grid, so that nothing moves as the cave grows.
pub fn Scenery.fit(self, viewport: Viewport) -> Layout {
  match self {
    :played(_, cave) => viewport.fit(cave)
    :drafted(_) => viewport.fit(whole_grid)
  }
}

// How many times the browser has handed a canvas back blank, as it does when its graphics reset.
var wipes = 0

// All that a backdrop was drawn from, so it's stale just when one of these has changed.
data Drawn { scenery: Scenery, viewport: Viewport, wipes: Int, layout: Layout }

pub type Surface {
  front: CanvasRenderingContext2D,
  backdrop: CanvasRenderingContext2D,
  drawn: Drawn? = none,
}

pub fn Surface.of(canvas: HTMLCanvasElement) -> Surface? {
  hidden = document.create_element("canvas")
  for either in [canvas, hidden] { either.on_contextrestored(_ => @wipes += 1) }
  Surface { front: try canvas.get_context("2d"), backdrop: try hidden.get_context("2d") }
}

pub fn Surface.is_stale(self, scenery: Scenery) -> Bool {
  drawn = @drawn else return true
  drawn.scenery != scenery
    or drawn.viewport != Viewport.of(@front.canvas)
    or drawn.wipes != surface.wipes
}

// Shows the scenery, shaken by `jolt` pixels, and returns a pencil for whatever goes over it.
pub fn Surface.begin_frame(
  edit self,
  scenery: Scenery,
  jolt: Point = Point { x: 0.0, y: 0.0 },
) -> Pencil {
  if @is_stale(scenery) { @redraw(scenery) }
  drawn = @drawn else panic("a backdrop that was never drawn is stale")
  pixel_ratio = drawn.viewport.pixel_ratio
  @front.set_transform(1, 0, 0, 1, jolt.x * pixel_ratio, jolt.y * pixel_ratio)
  @front.draw_image(@backdrop.canvas, 0, 0)
  pencil = Pencil { context: @front, layout: drawn.layout }
  pencil.use_map_units(pixel_ratio)
  @front.translate(jolt.x / pencil.layout.scale, jolt.y / pencil.layout.scale)
  pencil
}

fn Surface.redraw(edit self, scenery: Scenery) {
  viewport = Viewport.of(@front.canvas)
  (across, down) = viewport.pixels()
  for either in [@front.canvas, @backdrop.canvas] {
    either.width = across
    either.height = down
  }

  @backdrop.fill_style = colors.bedrock
  @backdrop.fill_rect(0, 0, across, down)
  pencil = Pencil { context: @backdrop, layout: scenery.fit(viewport) }
  pencil.use_map_units(viewport.pixel_ratio)
  match scenery {
    :played(start, cave) => terrain.draw(pencil, start, cave)
    :drafted(cave) => plan.draw(pencil, cave)
  }

  @drawn = Drawn { scenery, viewport, wipes: surface.wipes, layout: pencil.layout }
}
