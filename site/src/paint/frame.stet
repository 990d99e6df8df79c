// Paints one frame, over terrain that's already there.
import ../rules/grid { Spot }
import ../scene { Scene }
import ./brush { Brush, ease }
import ./daylight
import ./life
import ./rockfall { drop_time }
import ./terrain

// In seconds: how long the page has been open, and how long the scene has been showing.
pub data Timing { now: F64, age: F64 }

// For someone who asks for less motion, each scene is shown as it will end up.
pub const standstill = Timing { now: 0.0, age: 60.0 }

pub fn paint(brush: Brush, scene: Scene, timing: Timing) {
  for spot in scene.cave.spots_where(tile => tile.has_fallen) {
    strength = openness(scene, spot, timing)
    daylight.paint(brush, brush.layout.center_of(spot), spot, strength, timing.now)
  }

  for spot in scene.cave.spots_where(tile => tile.is_tall_heap()) {
    terrain.paint_heap(brush, brush.layout.center_of(spot), spot, scene.cave.tiles[spot].rubble)
  }

  for spot in scene.trembling {
    rockfall.paint_tremor(brush, brush.layout.center_of(spot), spot, timing.age)
  }

  paint_rockfall(brush, scene, timing.age)
  paint_life(brush, scene, timing)
}

// Goes from 0 to 1 as the light comes in through a tile.
fn openness(scene: Scene, spot: Spot, timing: Timing) -> F64 {
  if scene.change.fallen.has(spot) { return ease(timing.age, drop_time / 2.0, 1.2) }
  if scene.cave.tiles[spot].has_fallen { 1.0 } else { 0.0 }
}

fn paint_rockfall(brush: Brush, scene: Scene, age: F64) {
  for spot in scene.change.fallen {
    center = brush.layout.center_of(spot)
    rockfall.paint_slab(brush, center, spot, scene.change.heaps.has(spot), age)
    rockfall.paint_dust(brush, center, spot, age - drop_time)
  }

  for spot in scene.change.snapped {
    rockfall.paint_shards(brush, brush.layout.center_of(spot), spot, age)
  }
}

fn paint_life(brush: Brush, scene: Scene, timing: Timing) {
  for spot in scene.cave.ferns() {
    growth = openness(scene, spot, timing)
    center = brush.layout.center_of(spot)
    life.paint_fern(brush, center, spot, growth, timing.now)
    if growth > 0.0 {
      life.paint_butterfly(brush, center, spot, growth, timing.now)
    }
  }

  for spot in scene.cave.roosts() {
    center = brush.layout.center_of(spot)
    if scene.cave.tiles[spot].has_fallen {
      life.paint_swarm(brush, center, spot, openness(scene, spot, timing), timing.now)
    } else {
      life.paint_roost(brush, center, spot, timing.now)
    }
  }
}
