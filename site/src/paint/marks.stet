// The marks that explain the tile that's being pointed at.
import browser
import ../rules/cave { Cave }
import ../rules/collapse { Change, shock_reach }
import ../rules/grid { Spot }
import ../survey { Survey }
import ./brush { Brush, tile_radius }

const path_color = "#5ff0ff"
const danger_color = "#ff5d6c"

pub fn paint(brush: Brush, cave: Cave, survey: Survey) {
  if survey.forecast is some(change) { paint_forecast(brush, cave, change) }
  if cave.tiles[survey.spot].ground == :cracked_pillar { paint_shock_ring(brush, survey.spot) }
  brush.hexagon(brush.layout.center_of(survey.spot), tile_radius)
  brush.stroke("#fff", 0.07)
  if survey.path is some(path) and path.size > 1 { paint_path(brush, path) }
}

fn paint_path(brush: Brush, path: [Spot]) {
  points = path.map(spot => brush.layout.center_of(spot))
  end = points[points.size - 1]
  brush.glow(end, 0.9, "95 240 255", 0.4)
  brush.hexagon(end, tile_radius)
  brush.stroke(path_color, 0.07)

  // The line stops short of the support's center, so that a pillar's letter still shows.
  last = points[points.size - 2]
  brush.trace(
    points[..points.size - 1] + [last.moved((end.x - last.x) * 0.62, (end.y - last.y) * 0.62)]
  )
  brush.stroke("#06222b", 0.17)
  brush.stroke(path_color, 0.08)
  for point in points[..points.size - 1] {
    brush.circle(point, 0.12)
    brush.fill(path_color)
  }
}

fn paint_forecast(brush: Brush, cave: Cave, change: Change) {
  for spot in change.fallen {
    is_roost = cave.tiles[spot].life == :roost
    brush.hexagon(brush.layout.center_of(spot), tile_radius - 0.07)
    if is_roost {
      brush.fill("rgb(255 60 80 / 0.35)")
    } else if cave.tiles[spot].life == :nothing {
      brush.fill("rgb(255 170 20 / 0.26)")
    }

    brush.pen.set_line_dash([0.1, 0.13])
    brush.stroke(if is_roost { danger_color } else { "#ffd682" }, 0.05)
    brush.pen.set_line_dash([0.0, 0.0])
  }

  for spot in change.snapped {
    paint_shock_ring(brush, spot)
    brush.circle(brush.layout.center_of(spot), 0.58)
    brush.stroke(danger_color, 0.09)
  }
}

// A slab that lands inside this ring snaps the pillar. Its corners point along the rows.
fn paint_shock_ring(brush: Brush, pillar: Spot) {
  brush.hexagon(brush.layout.center_of(pillar), F64(shock_reach) + 0.5, twist: 30.0.to_radians())
  brush.stroke("rgb(243 229 181 / 0.5)", 0.035)
}
