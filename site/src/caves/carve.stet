// Carves a random branching tube, with enough pillars to stand, and nothing living in it yet.
import math { pi }
import random { Rng }
import ../layout { Point, place }
import ../rules/cave { Cave, Tile }
import ../rules/grid
import ../rules/collapse

// The room that a cave may take, in map units, and how far lava flows in one step.
const width = 24.0
const height = 14.0
const stride = 0.7

// A flow keeps its radius for `wide_steps`, and then narrows to a crawlway.
data Flow { at: Point, heading: F64, radius: F64, wide_steps: Int, forks_at: Int? = none }

pub fn carve(edit rng: Rng) -> Cave {
  var cave = Cave.solid_rock()
  middle = Point { x: width / 2.0 + 1.0, y: height / 2.0 + 0.5 }
  downhill = if rng.chance(0.5) { 0.0 } else { pi }
  for (turn, radius, wide_steps) in [(pi, 4.4, 4), (0.5, 4.2, 3), (-0.5, 4.0, 2)] {
    heading = downhill + turn + 0.4 * (rng.float() - 0.5)
    forks_at = rng.between(3, 14)
    pour(edit cave, edit rng, Flow { at: middle, heading, radius, wide_steps, forks_at })
  }

  vary_roof(edit cave, edit rng)
  raise_pillars(edit cave, edit rng)
  cave
}

fn pour(edit cave: Cave, edit rng: Rng, source: Flow) {
  var flow = source, bend = 0.0
  for step in 0..30 {
    if not (1.8 < flow.at.x < width and 1.5 < flow.at.y < height - 0.5) { return }
    hollow_out(edit cave, flow.at, flow.radius)
    bend = 0.8 * bend + 0.18 * (rng.float() - 0.5)
    flow.heading += bend
    flow.at = flow.at.toward(flow.heading, stride)
    if step > flow.wide_steps { flow.radius = max(0.8 * flow.radius, 0.95) }
    if flow.forks_at == step {
      heading = flow.heading + if rng.chance(0.5) { 1.0 } else { -1.0 }
      pour(edit cave, edit rng, Flow { at: flow.at, heading, radius: 1.15, wide_steps: 0 })
    }
  }
}

fn hollow_out(edit cave: Cave, center: Point, radius: F64) {
  for spot in 0..grid.spot_count {
    if grid.is_inland(spot) and place(spot, false).distance_to(center) < radius {
      cave.tiles[spot].ground = :floor
    }
  }
}

fn vary_roof(edit cave: Cave, edit rng: Rng) {
  for spot in collapse.loose_spots(cave) {
    cave.tiles[spot] = match rng.below(30) {
      0..=2 => Tile { ground: :floor, thickness: 3 }
      3..=5 => Tile { ground: :floor, thickness: 2 }
      6 => Tile { ground: :floor, thickness: 2, rubble: 1 }
      7 => Tile { ground: :floor, rubble: 2 }
      else => Tile { ground: :floor }
    }
  }
}

fn raise_pillars(edit cave: Cave, edit rng: Rng) {
  while rng.choice(collapse.loose_spots(cave)) is some(spot) {
    cave.tiles[spot] = Tile { ground: if rng.chance(0.2) { :cracked_pillar } else { :pillar } }
  }
}
