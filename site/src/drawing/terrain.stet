// Everything that keeps still between waves: the rock, the roof, the rubble and the pillars.
import browser
import math { tau }
import ../rules/cave { Cave, Tile }
import ../rules/grid { Spot }
import ../layout { Point }
import ../rules/support
import ./colors
import ./pencil { Pencil, noise, tile_radius }

const pore_color = "rgb({colors.channels(colors.rock_marking)} / 0.13)"

// Bands of old lava that line the tube, from the outermost in.
const linings: List<(F64, Text)> = [
  (3.1, "#110e14"),
  (2.35, "#161118"),
  (1.7, "#1e151b"),
  (1.22, colors.deep_rock),
  (0.92, colors.rock),
  (0.76, "#82402b"),
  (0.66, "#090a11"),
]

// The pillars have the letters that they had in `start`.
pub fn draw(pencil: Pencil, start: Cave, cave: Cave) {
  hollow = cave.spots_where(tile => tile.ground != :wall)
  draw_linings(pencil, hollow)
  for spot in hollow {
    if cave.tiles[spot].has_fallen { draw_sunlit_floor(pencil, spot) }
  }

  for spot in hollow {
    tile = cave.tiles[spot]
    center = pencil.layout.center_of(spot)
    if tile.has_fallen {
      draw_rubble(pencil, center, spot, tile)
    } else if support.is_held_by_a_wall(cave, spot) {
      draw_ledge(pencil, center, spot)
    } else {
      draw_slab(pencil, center, spot, tile)
    }
  }

  for spot in cave.pillars() {
    draw_pillar(pencil, spot, start.letter_of(spot), cave.tiles[spot].ground == :cracked_pillar)
  }
}

fn draw_linings(pencil: Pencil, hollow: [Spot]) {
  for band, (reach, color) in linings {
    pencil.context.begin_path()
    for spot in hollow {
      center = pencil.layout.center_of(spot)
      radius = reach + (reach - 0.66) * 0.45 * (noise(spot, band) - 0.5)
      pencil.context.move_to(center.x + radius, center.y)
      pencil.context.arc(center.x, center.y, radius, 0, tau)
    }

    pencil.fill(color)
    if band < 4 { draw_pores(pencil, hollow, reach) }
  }
}

// The bubbles that gas left in the lava.
fn draw_pores(pencil: Pencil, hollow: [Spot], reach: F64) {
  for spot in hollow {
    center = pencil.layout.center_of(spot).toward(noise(spot, 31) * tau + reach * 9.0, reach * 0.85)
    pencil.circle(center, 0.02 + 0.04 * noise(spot, 32))
    pencil.fill(pore_color)
  }
}

// Roof that a wall holds can never fall, so it's drawn dark and plain.
fn draw_ledge(pencil: Pencil, center: Point, spot: Spot) {
  pencil.hexagon(center, tile_radius - 0.03)
  pencil.fill("hsl(236 20% {(13.5 + 3.0 * noise(spot, 1)).to_fixed(1)}%)")
}

fn draw_slab(pencil: Pencil, center: Point, spot: Spot, tile: Tile) {
  makes_heap = tile.would_make_tall_heap()
  tint = if makes_heap { "16 46%" } else { "226 23%" }
  lightness = 23.0 + 4.0 * F64(tile.thickness) + 3.5 * noise(spot, 1)
  edge = 0.03 * F64(tile.thickness)

  pencil.hexagon(center, tile_radius - 0.03)
  pencil.fill("hsl({tint} {(lightness - 9.0).to_fixed(1)}%)")
  pencil.hexagon(center.moved(0.0, -edge / 2.0), tile_radius - 0.03 - edge * 0.7)
  pencil.fill("hsl({tint} {lightness.to_fixed(1)}%)")
  pencil.stroke("hsl({tint} {(lightness + 7.0).to_fixed(1)}%)", 0.015)
  draw_figures(pencil, center, tile, if makes_heap { "#ffd9bd" } else { "#97a3c4" })
}

// A slab's thickness and any rubble under it, unless it's plain or something else is drawn there.
pub fn draw_figures(pencil: Pencil, center: Point, tile: Tile, ink: Str) {
  if tile.life != :nothing or tile.is_pillar() { return }
  if tile.rubble > 0 {
    pencil.label("{tile.thickness}+{tile.rubble}", center.moved(0.0, -0.03), 0.36, ink)
  } else if tile.thickness > 1 {
    pencil.label("{tile.thickness}", center.moved(0.0, -0.03), 0.4, ink)
  }
}

fn draw_sunlit_floor(pencil: Pencil, spot: Spot) {
  pencil.hexagon(pencil.layout.center_of(spot), tile_radius + 0.01)
  pencil.fill("hsl(41 62% {(59.0 + 4.0 * noise(spot, 2)).to_fixed(1)}%)")
  moss = pencil.layout.center_of(spot).toward(noise(spot, 8) * tau, 0.16)
  pencil.glow(moss, 0.36, "120 160 60", 0.6 * noise(spot, 9))
}

fn draw_rubble(pencil: Pencil, center: Point, spot: Spot, tile: Tile) {
  if tile.is_tall_heap() { return }
  for i in 0..3 * tile.rubble {
    angle = (F64(i) / F64(3 * tile.rubble) + noise(spot, 3)) * tau
    stone = center.toward(angle, 0.14 + 0.24 * noise(spot, i + 4))
    draw_stone(pencil, stone, 0.05 + 0.07 * noise(spot, i + 11), spot + i, "28 24%", 47.0)
  }
}

// A heap is drawn after the daylight, which would wash it out.
pub fn draw_heap(pencil: Pencil, center: Point, spot: Spot, height: Int) {
  pencil.glow(center.moved(0.1, 0.14), 0.75, "50 20 10", 0.8)
  for i in 0..8 {
    draw_stone(pencil, center.toward(F64(i) * tau / 8.0, 0.35), 0.18, spot + i, "15 42%", 27.0)
  }

  draw_stone(pencil, center, 0.31, spot, "17 52%", 38.0)
  pencil.label("{height}", center, 0.4, "#fff1e2")
}

fn draw_stone(pencil: Pencil, center: Point, radius: F64, seed: Int, tint: Str, lightness: F64) {
  pencil.lump(center.moved(radius * 0.2, radius * 0.3), radius, seed)
  pencil.fill("rgb(50 25 10 / 0.4)")
  pencil.lump(center, radius, seed)
  pencil.fill("hsl({tint} {(lightness + 9.0 * noise(seed, 7)).to_fixed(1)}%)")
}

fn draw_pillar(pencil: Pencil, spot: Spot, letter: Str, is_cracked: Bool) {
  center = pencil.layout.center_of(spot)
  pencil.glow(center.moved(0.05, 0.12), 0.8, "0 0 8", 0.9)
  pencil.lump(center.moved(0.0, 0.04), 0.5, spot, corners: 11)
  pencil.fill(if is_cracked { colors.cracked_pillar_side } else { colors.pillar_side })
  pencil.lump(center.moved(0.0, -0.03), 0.43, spot, corners: 11)
  pencil.fill(if is_cracked { colors.cracked_pillar } else { colors.pillar })
  if is_cracked {
    for angle in [0.5, 2.5, 4.9] {
      bends = [(0.0, 0.5), (0.2, 0.4), (-0.15, 0.33), (0.1, 0.24)]
      pencil.trace(bends.map(((turn, length)) => center.toward(angle + turn, length)))
      pencil.stroke(colors.crack, 0.05)
    }
  }

  pencil.label(letter, center.moved(0.0, -0.03), 0.46, colors.lettering)
}
