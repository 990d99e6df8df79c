// Paints one frame, over terrain that's already there.
import ../rules/cave { Cave }
import ./brush { Brush }
import ./daylight
import ./life

pub fn paint(brush: Brush, cave: Cave, time: F64) {
  for spot in cave.spots_where(tile => tile.has_fallen) {
    daylight.paint(brush, brush.layout.center_of(spot), spot, 1.0, time)
  }

  for spot in cave.ferns() {
    growth = if cave.tiles[spot].has_fallen { 1.0 } else { 0.0 }
    life.paint_fern(brush, brush.layout.center_of(spot), spot, growth, time)
  }

  for spot in cave.roosts() {
    center = brush.layout.center_of(spot)
    if cave.tiles[spot].has_fallen {
      life.paint_swarm(brush, center, spot, 1.0, time)
    } else {
      life.paint_roost(brush, center, spot, time)
    }
  }
}
