// The marks that explain the tile that's being pointed at.
import browser
import ../rules/cave { Cave }
import ../rules/collapse { Change, shock_reach }
import ../rules/grid { Spot }
import ../survey { Survey }
import ./colors
import ./pencil { Pencil, tile_radius }

const path_rgb = colors.channels(colors.path)
const shock_rgb = colors.channels(colors.cracked_pillar)

pub fn draw(pencil: Pencil, cave: Cave, survey: Survey) {
  if survey.forecast is some(change) { draw_forecast(pencil, cave, change) }
  if cave.tiles[survey.spot].ground == :cracked_pillar { draw_shock_ring(pencil, survey.spot) }
  pencil.hexagon(pencil.layout.center_of(survey.spot), tile_radius)
  pencil.stroke("#fff", 0.07)
  if survey.path is some(path) and path.size > 1 { draw_path(pencil, path) }
}

fn draw_path(pencil: Pencil, path: [Spot]) {
  points = path.map(spot => pencil.layout.center_of(spot))
  end = points[points.size - 1]
  pencil.glow(end, 0.9, path_rgb, 0.4)
  pencil.hexagon(end, tile_radius)
  pencil.stroke(colors.path, 0.07)

  // The line stops short of the support's center, so that a pillar's letter still shows.
  last = points[points.size - 2]
  pencil.trace(
    points[..points.size - 1] + [last.moved((end.x - last.x) * 0.62, (end.y - last.y) * 0.62)]
  )
  pencil.stroke("#06222b", 0.17)
  pencil.stroke(colors.path, 0.08)
  for point in points[..points.size - 1] {
    pencil.circle(point, 0.12)
    pencil.fill(colors.path)
  }
}

fn draw_forecast(pencil: Pencil, cave: Cave, change: Change) {
  for spot in change.fallen {
    is_roost = cave.tiles[spot].life == :roost
    pencil.hexagon(pencil.layout.center_of(spot), tile_radius - 0.07)
    if is_roost {
      pencil.fill("rgb(255 60 80 / 0.35)")
    } else if cave.tiles[spot].life == :nothing {
      pencil.fill("rgb(255 170 20 / 0.26)")
    }

    pencil.context.set_line_dash([0.1, 0.13])
    pencil.stroke(if is_roost { colors.peril } else { colors.about_to_fall }, 0.05)
    pencil.context.set_line_dash([0.0, 0.0])
  }

  for spot in change.snapped {
    draw_shock_ring(pencil, spot)
    pencil.circle(pencil.layout.center_of(spot), 0.58)
    pencil.stroke(colors.peril, 0.09)
  }
}

// A slab that lands inside this ring snaps the pillar. Its corners point along the rows.
fn draw_shock_ring(pencil: Pencil, pillar: Spot) {
  pencil.hexagon(pencil.layout.center_of(pillar), F64(shock_reach) + 0.5, twist: 30.0.to_radians())
  pencil.stroke("rgb({shock_rgb} / 0.5)", 0.035)
}
