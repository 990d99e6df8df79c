// The ferns, the butterflies and the bats.
import browser
import math { tau }
import ../layout { Point }
import ./colors
import ./pencil { Pencil, noise }

const fronds = 7
const leaflets = 9

// A fern is pale and curled at a growth of 0, and green and spread at 1.
pub fn draw_fern(pencil: Pencil, center: Point, seed: Int, growth: F64, time: F64) {
  if growth < 1.0 {
    pencil.hexagon(center, 0.5)
    pencil.fill("rgb(14 48 40 / {(1.0 - growth).to_fixed(2)})")
  }

  for i in 0..fronds {
    sway = 0.06 * (time * 1.3 + F64(seed + i)).sin()
    angle = (F64(i) / F64(fronds) + noise(seed, 1)) * tau + sway
    length = (0.56 + 0.26 * growth) * (0.88 + 0.2 * noise(seed, i + 2))
    trace_frond(pencil, center, angle, length, 2.3 - 1.2 * growth)
    lightness = 64.0 - 29.0 * growth - 9.0 * noise(seed, i + 12)
    pencil.stroke("#0d3a20", 0.035)
    pencil.fill("hsl({(142.0 - 30.0 * growth).to_fixed(0)} 58% {lightness.to_fixed(0)}%)")
  }
}

// A saw-toothed outline round a stem that bends by `curl` from its root to its tip.
fn trace_frond(pencil: Pencil, root: Point, angle: F64, length: F64, curl: F64) {
  var joint = root, left = List<Point>(), right = List<Point>()
  for i in 0..leaflets {
    along = F64(i) / F64(leaflets)
    heading = angle + curl * along
    leaflet = length * 0.24 * min(0.15 + 3.0 * along, 1.1 - along)
    left.extend([joint.toward(heading - 1.5, 0.015), joint.toward(heading - 1.0, leaflet)])
    right.extend([joint.toward(heading + 1.5, 0.015), joint.toward(heading + 1.0, leaflet)])
    joint = joint.toward(heading, length / F64(leaflets))
  }

  pencil.polygon(left + [joint] + right.reversed())
}

// A butterfly finds each fern that's in the light.
pub fn draw_butterfly(pencil: Pencil, fern: Point, seed: Int, size: F64, time: F64) {
  phase = time * 0.6 + 40.0 * noise(seed, 3)
  body = fern.moved(1.1 * phase.sin(), 0.6 * (phase * 1.7).cos() - 0.3)
  spread = 0.35 + 0.65 * (time * 8.0 + F64(seed)).cos().abs()
  for side in [-1.0, 1.0] {
    wing = [(0.0, 0.0), (0.17, -0.15), (0.2, -0.02), (0.1, 0.02), (0.13, 0.12), (0.03, 0.1)]
    pencil.polygon(wing.map(((x, y)) => body.moved(x * side * spread * size, y * size)))
    pencil.stroke("#3a1408", 0.04 * size + 0.001)
    pencil.fill("#ff7a3c")
  }
}

pub fn draw_roost(pencil: Pencil, center: Point, seed: Int, time: F64) {
  pencil.hexagon(center, 0.5)
  pencil.fill("#1d1233")
  pencil.glow(center, 0.7, "190 120 255", 0.3)
  breath = 0.12 * (time * 1.6 + F64(seed)).sin()
  draw_bat(pencil, center.moved(0.0, 0.02), 0.46, breath, colors.roost)
}

// Woken bats wheel round their roost, in circles that widen as `spread` goes from 0 to 1.
pub fn draw_swarm(pencil: Pencil, center: Point, seed: Int, spread: F64, time: F64) {
  pencil.hexagon(center, 0.5)
  pencil.fill("rgb(214 48 64 / 0.55)")
  pencil.stroke(colors.peril, 0.07)
  for i in 0..9 {
    angle = noise(seed, i) * tau + time * (1.2 + 1.3 * noise(seed, i + 10))
    reach = spread * (0.5 + 1.9 * noise(seed, i + 20) + 0.2 * (time * 3.0 + F64(i)).sin())
    draw_bat(pencil, center.toward(angle, reach), 0.32, (time * 19.0 + F64(i)).sin(), "#8f55d6")
  }
}

// `flap` raises the wings, from -1 to 1.
fn draw_bat(pencil: Pencil, center: Point, size: F64, flap: F64, color: Str) {
  context = pencil.context
  tip = -0.25 - 0.5 * flap
  for side in [-1.0, 1.0] {
    context.save()
    context.translate(center.x, center.y)
    context.scale(size * side, size)
    context.begin_path()
    context.move_to(-0.02, -0.3)
    context.line_to(0.07, -0.3)
    context.line_to(0.17, -0.52)
    context.line_to(0.2, -0.14)
    context.quadratic_curve_to(0.42, -0.2, 0.52, tip - 0.25)
    context.quadratic_curve_to(0.88, tip - 0.1, 1.0, tip + 0.35)
    context.quadratic_curve_to(0.74, tip + 0.18, 0.62, tip * 0.5 + 0.38)
    context.quadratic_curve_to(0.42, 0.04, 0.3, 0.34)
    context.quadratic_curve_to(0.14, 0.24, -0.02, 0.55)
    pencil.fill(color)
    context.restore()
  }
}
