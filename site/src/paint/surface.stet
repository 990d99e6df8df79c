// A canvas, and the hidden one behind it. The terrain has hundreds of shapes and seldom changes, so
// it's kept on that backdrop.
import browser
import ../layout { Layout, Point }
import ../rules/cave { Cave }
import ./brush { Brush }
import ./terrain

// How many times the browser has handed a canvas back blank, as it does when its graphics reset.
var wipes = 0

// Makes a canvas's backdrop, and watches both for a wipe.
pub fn backdrop_for(canvas: HTMLCanvasElement) -> HTMLCanvasElement {
  backdrop = document.create_element("canvas")
  for surface in [canvas, backdrop] { surface.on_contextrestored(_ => @wipes += 1) }
  backdrop
}

// A canvas's size. The painters and the pointer both go by this, since any other measure is rounded
// differently, and may turn a nearly square cave the other way. Whatever was painted for one
// viewport has to be painted again for another, so a wipe makes a new one.
pub type Viewport { width: F64, height: F64, pub readonly pixel_ratio: F64, wipes: Int }

pub fn viewport_of(canvas: HTMLCanvasElement) -> Viewport {
  Viewport {
    width: F64(max(canvas.client_width, 1)),
    height: F64(max(canvas.client_height, 1)),
    pixel_ratio: min(window.device_pixel_ratio, 2.0),
    wipes: @wipes,
  }
}

pub fn Viewport.fit(self, cave: Cave) -> Layout { layout.fit(cave, @width, @height) }

// How many of a canvas's own pixels it takes to cover a length.
fn Viewport.pixels(self, length: F64) -> F64 { (length * @pixel_ratio).ceil() }

// Where the pointer is in the picture, whose whole pixels the browser stretches to fill the canvas.
pub fn Viewport.point_of(self, event: PointerEvent) -> Point {
  Point {
    x: event.x / event.width * @pixels(@width) / @pixel_ratio,
    y: event.y / event.height * @pixels(@height) / @pixel_ratio,
  }
}

// Sizes both canvases, fills the backdrop with bedrock, and returns a brush for it.
pub fn prime(
  canvas: HTMLCanvasElement,
  backdrop: HTMLCanvasElement,
  viewport: Viewport,
  fitted: Layout,
) -> Brush? {
  for surface in [canvas, backdrop] {
    surface.width = viewport.pixels(viewport.width)
    surface.height = viewport.pixels(viewport.height)
  }

  pen = try backdrop.get_context("2d")
  pen.fill_style = terrain.bedrock
  pen.fill_rect(0, 0, backdrop.width, backdrop.height)
  brush = Brush { pen, layout: fitted }
  brush.use_map_units(viewport.pixel_ratio)
  brush
}
