// A draft: its cave at rest, the rock that can be dug, and the roof that nothing holds up.
import ../rules/cave { Cave }
import ../rules/collapse
import ../rules/grid
import ../rules/support
import ../scene { Scene }
import ./brush { Brush, tile_radius }
import ./frame
import ./terrain

pub fn paint(brush: Brush, cave: Cave) {
  terrain.paint(brush, cave, cave)
  for spot in cave.spots_where(tile => tile.ground == :wall).filter(it => grid.is_inland(it)) {
    brush.hexagon(brush.layout.center_of(spot), tile_radius)
    brush.stroke("rgb(190 120 100 / 0.16)", 0.04)
  }

  // In play these don't matter, but here a stroke has to be seen.
  for spot in cave.spots_where(tile => tile.has_roof()) {
    if not support.is_held_by_a_wall(cave, spot) { continue }
    terrain.paint_figures(brush, brush.layout.center_of(spot), cave.tiles[spot], "#737d9c")
  }

  frame.paint(brush, Scene { cave }, frame.standstill)
  for spot in collapse.loose_spots(cave) {
    brush.hexagon(brush.layout.center_of(spot), tile_radius - 0.08)
    brush.fill("rgb(255 40 70 / 0.42)")
    brush.stroke("#ff5d6c", 0.09)
  }
}
