// A draft: its cave at rest, the rock that can be dug, and the roof that nothing holds up.
import ../rules/cave { Cave }
import ../rules/collapse
import ../rules/grid
import ../rules/support
import ../scene { Scene }
import ./colors
import ./pencil { Pencil, tile_radius }
import ./frame
import ./terrain

const grid_color = "rgb({colors.channels(colors.rock_marking)} / 0.16)"

pub fn draw(pencil: Pencil, cave: Cave) {
  terrain.draw(pencil, cave, cave)
  for spot in cave.spots_where(tile => tile.ground == :wall).filter(it => grid.is_inland(it)) {
    pencil.hexagon(pencil.layout.center_of(spot), tile_radius)
    pencil.stroke(grid_color, 0.04)
  }

  // In play these don't matter, but here a stroke has to be seen.
  for spot in cave.spots_where(tile => tile.has_roof()) {
    if not support.is_held_by_a_wall(cave, spot) { continue }
    terrain.draw_figures(pencil, pencil.layout.center_of(spot), cave.tiles[spot], "#737d9c")
  }

  frame.draw(pencil, Scene { cave }, frame.standstill)
  for spot in collapse.loose_spots(cave) {
    pencil.hexagon(pencil.layout.center_of(spot), tile_radius - 0.08)
    pencil.fill("rgb(255 40 70 / 0.42)")
    pencil.stroke(colors.peril, 0.09)
  }
}
