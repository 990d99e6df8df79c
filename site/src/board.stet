// The canvas that shows the cave.
import browser
import ./layout { Layout }
import ./caves/levels
import ./paint/brush { Brush }
import ./paint/frame
import ./paint/terrain

var level = levels.load(1)

fn animate(canvas: HTMLCanvasElement) {
  pen = canvas.get_context("2d") else return

  // The terrain has hundreds of shapes and seldom changes, so it's kept on a canvas of its own.
  backdrop = document.create_element("canvas")
  var painted: (F64, F64, F64)? = none
  var fitted = layout.fit(@level.start.cave, 1.0, 1.0)
  loop {
    now = await Window.next_frame() / 1000.0
    (width, height) = (F64(canvas.client_width), F64(canvas.client_height))
    if width == 0.0 or height == 0.0 { continue }
    pixel_ratio = min(window.device_pixel_ratio, 2.0)
    if painted != (width, height, pixel_ratio) {
      painted = (width, height, pixel_ratio)
      fitted = layout.fit(@level.start.cave, width, height)
      resize(canvas, fitted, pixel_ratio)
      paint_backdrop(backdrop, fitted, pixel_ratio)
    }

    pen.reset_transform()
    pen.draw_image(backdrop, 0, 0)
    brush = Brush { pen, layout: fitted }
    brush.use_map_units(pixel_ratio)
    frame.paint(brush, @level.start.cave, now)
  }
}

fn resize(canvas: HTMLCanvasElement, fitted: Layout, pixel_ratio: F64) {
  canvas.width = (fitted.width * pixel_ratio).round()
  canvas.height = (fitted.height * pixel_ratio).round()
}

fn paint_backdrop(backdrop: HTMLCanvasElement, fitted: Layout, pixel_ratio: F64) {
  resize(backdrop, fitted, pixel_ratio)
  pen = backdrop.get_context("2d") else return
  pen.fill_style = terrain.bedrock
  pen.fill_rect(0, 0, backdrop.width, backdrop.height)
  brush = Brush { pen, layout: fitted }
  brush.use_map_units(pixel_ratio)
  terrain.paint(brush, @level, @level.start.cave)
}

pub view Board() {
  <canvas role="img" aria-label="The cave from above" on.mount={await animate(element)}></canvas>
}
