// Rock on the move. `age` is the seconds since the wave began.
import browser
import math { tau }
import ../layout { Point }
import ./colors
import ./pencil { Pencil, ease, noise, tile_radius }

// How long a slab takes to reach the floor.
pub const drop_time = 0.4

const tremor_rgb = colors.channels(colors.about_to_fall)
const shard_rgb = colors.channels(colors.pillar)

// Light leaks in round a slab that's about to go.
pub fn draw_tremor(pencil: Pencil, center: Point, seed: Int, age: F64) {
  strain = ease(age, 0.1, 0.9)
  shaken = center.toward(noise(seed, 1) * tau + age * 47.0, 0.035 * strain)
  pencil.hexagon(shaken, tile_radius - 0.02)
  pencil.stroke("rgb({tremor_rgb} / {strain.to_fixed(2)})", 0.07 * strain + 0.001)
}

// Seen from above, a slab shrinks as it drops away.
pub fn draw_slab(pencil: Pencil, center: Point, seed: Int, is_thick: Bool, age: F64) {
  if age >= drop_time { return }
  depth = (age / drop_time).powi(2)
  twist = (noise(seed, 2) - 0.5) * depth
  pencil.hexagon(center, tile_radius * (1.0 - 0.5 * depth), twist: twist)
  pencil.fill(if is_thick { colors.heap } else { "#39425c" })
}

pub fn draw_dust(pencil: Pencil, center: Point, seed: Int, age: F64) {
  spread = ease(age, 0.0, 1.5)
  if age <= 0.0 or spread >= 1.0 { return }
  for i in 0..3 {
    puff = center.toward(noise(seed, i) * tau, spread * 0.8)
    pencil.glow(puff, 0.45 + 0.6 * spread, "232 208 170", 0.75 * (1.0 - spread))
  }
}

pub fn draw_shards(pencil: Pencil, center: Point, seed: Int, age: F64) {
  spread = ease(age, 0.0, 0.8)
  if spread >= 1.0 { return }
  for i in 0..12 {
    shard =
      center.toward((F64(i) + noise(seed, i)) * tau / 12.0, 0.2 + spread * (0.5 + noise(i, seed)))
    pencil.lump(shard, 0.17 * (1.0 - spread) + 0.02, seed + i, corners: 4)
    pencil.fill("rgb({shard_rgb} / {(1.0 - spread).sqrt().to_fixed(2)})")
  }

  draw_dust(pencil, center, seed, age)
}

// How far the whole picture jolts as a wave lands, in pixels.
pub fn jolt(slabs: Int, age: F64) -> Point {
  since_landing = age - drop_time
  if since_landing < 0.0 { return Point { x: 0.0, y: 0.0 } }
  size = min(F64(slabs), 9.0) * 0.7 * (1.0 - ease(since_landing, 0.0, 0.6))
  Point { x: size * (age * 61.0).sin(), y: size * (age * 83.0).cos() }
}
