// Where each tile is on the canvas. Drawing is done in *map units*, in which neighbors are 1
// apart.
import ./rules/cave { Cave }
import ./rules/grid { Spot }

const row_height = 0.8660254

// The rock that's shown round the cave.
const margin = 1.0

pub data Point { x: F64, y: F64 }

pub fn Point.moved(self, dx: F64, dy: F64) -> Point { Point { x: @x + dx, y: @y + dy } }

pub fn Point.toward(self, angle: F64, length: F64) -> Point {
  @moved(angle.cos() * length, angle.sin() * length)
}

pub fn Point.distance_to(self, other: Point) -> F64 { (@x - other.x).hypot(@y - other.y) }

pub data Layout {
  width: F64,
  height: F64,
  // Pixels to a map unit, and the pixel that the map's origin is at.
  scale: F64,
  origin: Point,
  is_turned: Bool,
}

// On an upright canvas, the rows run down instead of across.
pub fn turns_to_fit(width: F64, height: F64) -> Bool { height > width }

// Centers a cave in a canvas, as large as it fits.
pub fn fit(cave: Cave, width: F64, height: F64) -> Layout {
  is_turned = turns_to_fit(width, height)
  points = cave.spots_where(tile => tile.ground != :wall).map(spot => place(spot, is_turned))
  (left, right) = extent(points.map(point => point.x))
  (top, bottom) = extent(points.map(point => point.y))
  scale = min(width / (right - left), height / (bottom - top))
  origin = Point {
    x: (width - (left + right) * scale) / 2.0,
    y: (height - (top + bottom) * scale) / 2.0,
  }

  Layout { width, height, scale, origin, is_turned }
}

fn extent(values: [F64]) -> (F64, F64) {
  ((values.min() else 0.0) - margin, (values.max() else 0.0) + margin)
}

pub fn place(spot: Spot, is_turned: Bool) -> Point {
  along = F64(grid.column_of(spot)) / 2.0
  across = F64(grid.row_of(spot)) * row_height
  if is_turned { Point { x: across, y: along } } else { Point { x: along, y: across } }
}

pub fn Layout.center_of(self, spot: Spot) -> Point { place(spot, @is_turned) }

pub fn Layout.pixel_of(self, spot: Spot) -> Point {
  center = @center_of(spot)
  @origin.moved(center.x * @scale, center.y * @scale)
}

// The tile under a pixel. A hexagon is just the points that are nearest to its center.
pub fn Layout.spot_under(self, pixel: Point) -> Spot? {
  var nearest: Spot? = none, least = 0.58 * @scale
  for spot in 0..grid.spot_count {
    distance = @pixel_of(spot).distance_to(pixel)
    if distance < least {
      nearest = spot
      least = distance
    }
  }

  nearest
}

// The tiles that a line crosses, in order. A quick drag is reported only every few tiles.
pub fn Layout.spots_along(self, from: Point, to: Point) -> List<Spot> {
  var spots = List<Spot>()
  samples = (4.0 * from.distance_to(to) / @scale).ceil().to_int() else return spots
  for i in 0..=samples {
    part = F64(i) / F64(max(samples, 1))
    spot = @spot_under(from.moved(part * (to.x - from.x), part * (to.y - from.y))) else continue
    if not spots.has(spot) { spots.push(spot) }
  }

  spots
}
