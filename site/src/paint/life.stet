// The ferns and the bats.
import browser
import math { tau }
import ../layout { Point }
import ./brush { Brush, noise }

const fronds = 5
const leaflets = 7

// A fern is pale and small at a growth of 0, and green and spread at 1.
pub fn paint_fern(brush: Brush, center: Point, seed: Int, growth: F64, time: F64) {
  if growth < 1.0 {
    brush.glow(center, 0.62, "110 235 160", 0.3 * (1.0 - growth))
  }

  for i in 0..fronds {
    sway = 0.06 * (time * 1.3 + F64(seed + i)).sin()
    lean = F64(i - fronds / 2)
    angle = -tau / 4.0 + lean * (0.36 + 0.12 * growth) + sway
    length = (0.74 + 0.42 * growth) * (1.0 - 0.15 * lean.abs())
    trace_frond(brush, center.moved(0.0, 0.34), angle, length, curl: 0.45 * lean + 0.1)
    if growth > 0.0 { brush.stroke("rgb(14 60 24 / {growth.to_fixed(2)})", 0.085) }
    hue = 145.0 - 35.0 * growth + 14.0 * noise(seed, i + 9)
    color = "hsl({hue.to_fixed(0)} 55% {(72.0 - 30.0 * growth).to_fixed(0)}%)"
    brush.stroke(color, 0.026 + 0.022 * growth)
  }
}

fn trace_frond(brush: Brush, root: Point, angle: F64, length: F64, curl: F64 = 0.0) {
  brush.pen.begin_path()
  var joint = root
  for i in 0..leaflets {
    along = F64(i) / F64(leaflets)
    heading = angle + curl * along
    next = joint.toward(heading, length / F64(leaflets))
    leaflet = if i < 2 { 0.0 } else { length * 0.19 * (1.05 - along) }
    for end in [joint, next.toward(heading - 1.1, leaflet), next.toward(heading + 1.1, leaflet)] {
      brush.pen.move_to(next.x, next.y)
      brush.pen.line_to(end.x, end.y)
    }

    joint = next
  }
}

pub fn paint_roost(brush: Brush, center: Point, seed: Int, time: F64) {
  brush.hexagon(center, 0.5)
  brush.fill("#1d1233")
  brush.glow(center, 0.7, "190 120 255", 0.3)
  breath = 0.12 * (time * 1.6 + F64(seed)).sin()
  paint_bat(brush, center.moved(0.0, 0.02), 0.46, breath, "#d9a8ff")
}

// Woken bats wheel round their roost, in circles that widen as `spread` goes from 0 to 1.
pub fn paint_swarm(brush: Brush, center: Point, seed: Int, spread: F64, time: F64) {
  brush.hexagon(center, 0.5)
  brush.fill("rgb(214 48 64 / 0.55)")
  brush.stroke("#ff5d6c", 0.07)
  for i in 0..9 {
    angle = noise(seed, i) * tau + time * (1.2 + 1.3 * noise(seed, i + 10))
    reach = spread * (0.5 + 1.9 * noise(seed, i + 20) + 0.2 * (time * 3.0 + F64(i)).sin())
    paint_bat(brush, center.toward(angle, reach), 0.32, (time * 19.0 + F64(i)).sin(), "#8f55d6")
  }
}

// `flap` raises the wings, from -1 to 1.
fn paint_bat(brush: Brush, center: Point, size: F64, flap: F64, color: Str) {
  pen = brush.pen
  tip = -0.25 - 0.5 * flap
  for side in [-1.0, 1.0] {
    pen.save()
    pen.translate(center.x, center.y)
    pen.scale(size * side, size)
    pen.begin_path()
    pen.move_to(-0.02, -0.3)
    pen.line_to(0.07, -0.3)
    pen.line_to(0.17, -0.52)
    pen.line_to(0.2, -0.14)
    pen.quadratic_curve_to(0.42, -0.2, 0.52, tip - 0.25)
    pen.quadratic_curve_to(0.88, tip - 0.1, 1.0, tip + 0.35)
    pen.quadratic_curve_to(0.74, tip + 0.18, 0.62, tip * 0.5 + 0.38)
    pen.quadratic_curve_to(0.42, 0.04, 0.3, 0.34)
    pen.quadratic_curve_to(0.14, 0.24, -0.02, 0.55)
    brush.fill(color)
    pen.restore()
  }
}
