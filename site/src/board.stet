// The canvas that shows the cave.
import browser
import ./layout { Layout, Point }
import ./paint/brush { Brush }
import ./paint/frame
import ./paint/terrain
import ./play
import ./rules/cave { Cave }
import ./rules/grid { Spot }

fn animate(canvas: HTMLCanvasElement) {
  pen = canvas.get_context("2d") else return

  // The terrain has hundreds of shapes and seldom changes, so it's kept on a canvas of its own.
  backdrop = document.create_element("canvas")
  var painted: (F64, F64, F64, Cave)? = none
  var fitted = layout.fit(play.game.cave, 1.0, 1.0)
  loop {
    now = await Window.next_frame() / 1000.0
    (width, height) = (F64(canvas.client_width), F64(canvas.client_height))
    if width == 0.0 or height == 0.0 { continue }
    pixel_ratio = min(window.device_pixel_ratio, 2.0)
    if painted != (width, height, pixel_ratio, play.game.cave) {
      painted = (width, height, pixel_ratio, play.game.cave)
      fitted = layout.fit(play.game.cave, width, height)
      resize(canvas, fitted, pixel_ratio)
      paint_backdrop(backdrop, fitted, pixel_ratio)
    }

    pen.reset_transform()
    pen.draw_image(backdrop, 0, 0)
    brush = Brush { pen, layout: fitted }
    brush.use_map_units(pixel_ratio)
    frame.paint(brush, play.game.cave, now)
  }
}

fn resize(canvas: HTMLCanvasElement, fitted: Layout, pixel_ratio: F64) {
  canvas.width = (fitted.width * pixel_ratio).round()
  canvas.height = (fitted.height * pixel_ratio).round()
}

fn paint_backdrop(backdrop: HTMLCanvasElement, fitted: Layout, pixel_ratio: F64) {
  resize(backdrop, fitted, pixel_ratio)
  pen = backdrop.get_context("2d") else return
  pen.fill_style = terrain.bedrock
  pen.fill_rect(0, 0, backdrop.width, backdrop.height)
  brush = Brush { pen, layout: fitted }
  brush.use_map_units(pixel_ratio)
  terrain.paint(brush, play.level, play.game.cave)
}

fn spot_under(event: PointerEvent) -> Spot? {
  layout.fit(play.game.cave, event.width, event.height).spot_under(Point { x: event.x, y: event.y })
}

pub view Board() {
  <canvas
    role="img"
    aria-label="The cave from above"
    on.click={if spot_under(event) is some(spot) { play.strike(spot) }}
    on.mount={await animate(element)}
  ></canvas>
}
