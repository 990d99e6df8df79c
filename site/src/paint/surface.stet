// A canvas, and the hidden one behind it. The terrain has hundreds of shapes and seldom changes, so
// it's kept on that backdrop.
import browser
import ../layout { Layout }
import ./brush { Brush }
import ./terrain

pub data Viewport { width: F64, height: F64, pixel_ratio: F64 }

pub fn viewport_of(canvas: HTMLCanvasElement) -> Viewport {
  Viewport {
    width: F64(max(canvas.client_width, 1)),
    height: F64(max(canvas.client_height, 1)),
    pixel_ratio: min(window.device_pixel_ratio, 2.0),
  }
}

// Sizes both canvases, fills the backdrop with bedrock, and returns a brush for it.
pub fn prime(
  canvas: HTMLCanvasElement,
  backdrop: HTMLCanvasElement,
  viewport: Viewport,
  fitted: Layout,
) -> Brush? {
  for surface in [canvas, backdrop] {
    surface.width = (viewport.width * viewport.pixel_ratio).ceil()
    surface.height = (viewport.height * viewport.pixel_ratio).ceil()
  }

  pen = try backdrop.get_context("2d")
  pen.fill_style = terrain.bedrock
  pen.fill_rect(0, 0, backdrop.width, backdrop.height)
  brush = Brush { pen, layout: fitted }
  brush.use_map_units(viewport.pixel_ratio)
  brush
}
