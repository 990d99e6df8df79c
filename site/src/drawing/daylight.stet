// The light that comes in through a skylight.
import browser
import ../layout { Point }
import ./pencil { Pencil, noise }

// The sun is up and to the right, so every shaft leans that way.
const to_the_sun = Point { x: 1.5, y: -3.1 }

pub fn draw(pencil: Pencil, center: Point, seed: Int, strength: F64, time: F64) {
  pencil.context.global_composite_operation = :screen
  pencil.glow(center, 1.7, "255 190 90", 0.13 * strength)
  shimmer = 0.75 + 0.25 * (time * 0.7 + F64(seed) * 1.7).sin()
  draw_shaft(pencil, center, 0.2 + 0.25 * noise(seed, 5), 0.2 * strength * shimmer)

  // A mote of dust drifts up each shaft.
  rise = (time * 0.06 + noise(seed, 6)).floor_mod(1.0)
  drift = 0.25 * (time * 0.5 + F64(seed)).sin()
  pencil.circle(center.moved(to_the_sun.x * rise * 0.7 + drift, to_the_sun.y * rise * 0.7), 0.025)
  pencil.fill("rgb(255 240 200 / {(3.0 * rise * (1.0 - rise) * strength).to_fixed(2)})")
  pencil.context.global_composite_operation = :source_over
}

fn draw_shaft(pencil: Pencil, foot: Point, half_width: F64, strength: F64) {
  top = foot.moved(to_the_sun.x, to_the_sun.y)
  gradient = pencil.context.create_linear_gradient(foot.x, foot.y, top.x, top.y)
  gradient.add_color_stop(0, "rgb(255 222 150 / 0)")
  gradient.add_color_stop(0.15, "rgb(255 222 150 / {strength.to_fixed(3)})")
  gradient.add_color_stop(1, "rgb(255 222 150 / 0)")
  pencil.polygon([
    foot.toward(0.45, -half_width),
    foot.toward(0.45, half_width),
    top.toward(0.45, half_width * 1.4),
    top.toward(0.45, -half_width * 1.4),
  ])

  pencil.context.fill_style = gradient
  pencil.context.fill()
}
