// Simple shapes, in map units.
import browser
import math { tau }
import ../layout { Layout, Point }

// From a tile's center to a corner.
pub const tile_radius = 0.57735

pub data Pencil { context: CanvasRenderingContext2D, layout: Layout }

// A number from 0 to 1 that looks random, but is the same on every frame.
pub fn noise(seed: Int, salt: Int) -> F64 {
  ((F64(seed) * 12.9898 + F64(salt) * 78.233).sin() * 43758.5453).floor_mod(1.0)
}

// Goes from 0 to 1 as time passes from start to end, and slows as it gets there.
pub fn ease(time: F64, start: F64, end: F64) -> F64 {
  1.0 - (1.0 - ((time - start) / (end - start)).clamp(0.0, 1.0)).powi(3)
}

pub fn Pencil.use_map_units(self, pixel_ratio: F64) {
  scale = @layout.scale * pixel_ratio
  origin = @layout.origin
  @context.set_transform(scale, 0, 0, scale, origin.x * pixel_ratio, origin.y * pixel_ratio)
  @context.line_cap = :round
  @context.line_join = :round
}

pub fn Pencil.trace(self, points: [Point]) {
  @context.begin_path()
  for point in points { @context.line_to(point.x, point.y) }
}

pub fn Pencil.polygon(self, corners: [Point]) {
  @trace(corners)
  @context.close_path()
}

// A hexagon that's the same way up as the tiles, unless it's given a twist.
pub fn Pencil.hexagon(self, center: Point, radius: F64, twist: F64 = 0.0) {
  first = twist + if @layout.is_turned { 0.0 } else { tau / 12.0 }
  @polygon(List.filled_by(6, i => center.toward(first + F64(i) * tau / 6.0, radius)))
}

pub fn Pencil.circle(self, center: Point, radius: F64) {
  @context.begin_path()
  @context.arc(center.x, center.y, radius, 0, tau)
}

// An outline with uneven corners, like a stone's.
pub fn Pencil.lump(self, center: Point, radius: F64, seed: Int, corners: Size = 6) {
  @polygon(List.filled_by(corners, i => {
    angle = (F64(i) + 0.6 * noise(seed, i)) * tau / F64(corners)
    center.toward(angle, radius * (0.82 + 0.3 * noise(seed, i + 20)))
  }))
}

pub fn Pencil.fill(self, color: Str) {
  @context.fill_style = color
  @context.fill()
}

pub fn Pencil.stroke(self, color: Str, width: F64) {
  @context.stroke_style = color
  @context.line_width = width
  @context.stroke()
}

// A disc that fades out toward its edge. `rgb` is three numbers, such as "255 200 90".
pub fn Pencil.glow(self, center: Point, radius: F64, rgb: Str, strength: F64) {
  gradient = @context.create_radial_gradient(center.x, center.y, 0, center.x, center.y, radius)
  gradient.add_color_stop(0, "rgb({rgb} / {strength.to_fixed(3)})")
  gradient.add_color_stop(1, "rgb({rgb} / 0)")
  @context.fill_style = gradient
  @circle(center, radius)
  @context.fill()
}

// Browsers round very small fonts, so this scales a large one down.
pub fn Pencil.label(self, text: Str, center: Point, size: F64, color: Str) {
  @context.save()
  @context.translate(center.x, center.y)
  @context.scale(size / 40.0, size / 40.0)
  @context.font = "700 40px system-ui, sans-serif"
  @context.text_align = :center
  @context.fill_style = color
  @context.fill_text(text, 0, 14)
  @context.restore()
}
