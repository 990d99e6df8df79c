import ./caves/levels
import ./rules/sample_caves { hall, spot }

test "a cave is centered, and fills the tighter direction" {
  // The hall's centers span 14 units across, so with its margins it's 16.
  layout = fit(hall(), 800.0, 600.0)
  expect layout.scale.is_near(50.0, 0.001)
  expect layout.pixel_of(spot(15, 5)).distance_to(Point { x: 375.0, y: 300.0 }) < 0.01
}

test "every tile is on the canvas, and is found under its own pixels" {
  cave = levels.load(each(1, levels.count)).start.cave
  (width, height) = each((900.0, 600.0), (390.0, 560.0))
  layout = fit(cave, width, height)
  for at in cave.spots_where(tile => tile.ground != :wall) {
    pixel = layout.pixel_of(at)
    expect 0.0 < pixel.x < width and 0.0 < pixel.y < height
    expect layout.spot_under(pixel.toward(F64(at), 0.49 * layout.scale)) == at
  }
}
