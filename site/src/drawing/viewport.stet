// A canvas's size. The picture and the pointer both go by this, since any other measure is rounded
// differently, and may turn a nearly square cave the other way.
import browser
import ../layout { Layout, Point }
import ../rules/cave { Cave }

pub type Viewport { width: F64, height: F64, pub readonly pixel_ratio: F64 }

pub fn Viewport.of(canvas: HTMLCanvasElement) -> Viewport {
  Viewport {
    width: F64(max(canvas.client_width, 1)),
    height: F64(max(canvas.client_height, 1)),
    pixel_ratio: min(window.device_pixel_ratio, 2.0),
  }
}

pub fn Viewport.fit(self, cave: Cave) -> Layout { layout.fit(cave, @width, @height) }

pub fn Viewport.is_turned(self) -> Bool { layout.turns_to_fit(@width, @height) }

// How many of a canvas's own pixels it takes to cover this, across and down.
pub fn Viewport.pixels(self) -> (F64, F64) {
  ((@width * @pixel_ratio).ceil(), (@height * @pixel_ratio).ceil())
}

// Where the pointer is in the picture, whose whole pixels the browser stretches to fill the canvas.
pub fn Viewport.point_of(self, event: PointerEvent) -> Point {
  (across, down) = @pixels()
  Point {
    x: event.x / event.width * across / @pixel_ratio,
    y: event.y / event.height * down / @pixel_ratio,
  }
}
