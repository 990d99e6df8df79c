// Draws one frame, over terrain that's already there.
import ../rules/grid { Spot }
import ../scene { Scene }
import ./pencil { Pencil, ease }
import ./daylight
import ./life
import ./rockfall { drop_time }
import ./terrain

// In seconds: how long the page has been open, and how long the scene has been showing.
pub data Timing { now: F64, age: F64 }

// For someone who asks for less motion, each scene is shown as it will end up.
pub const standstill = Timing { now: 0.0, age: 60.0 }

pub fn draw(pencil: Pencil, scene: Scene, timing: Timing) {
  for spot in scene.cave.spots_where(tile => tile.has_fallen) {
    strength = openness(scene, spot, timing)
    daylight.draw(pencil, pencil.layout.center_of(spot), spot, strength, timing.now)
  }

  for spot in scene.cave.spots_where(tile => tile.is_tall_heap()) {
    terrain.draw_heap(pencil, pencil.layout.center_of(spot), spot, scene.cave.tiles[spot].rubble)
  }

  for spot in scene.trembling {
    rockfall.draw_tremor(pencil, pencil.layout.center_of(spot), spot, timing.age)
  }

  draw_rockfall(pencil, scene, timing.age)
  draw_life(pencil, scene, timing)
}

// Goes from 0 to 1 as the light comes in through a tile.
fn openness(scene: Scene, spot: Spot, timing: Timing) -> F64 {
  if scene.change.fallen.has(spot) { return ease(timing.age, drop_time / 2.0, 1.2) }
  if scene.cave.tiles[spot].has_fallen { 1.0 } else { 0.0 }
}

fn draw_rockfall(pencil: Pencil, scene: Scene, age: F64) {
  for spot in scene.change.fallen {
    center = pencil.layout.center_of(spot)
    rockfall.draw_slab(pencil, center, spot, scene.change.heaps.has(spot), age)
    rockfall.draw_dust(pencil, center, spot, age - drop_time)
  }

  for spot in scene.change.snapped {
    rockfall.draw_shards(pencil, pencil.layout.center_of(spot), spot, age)
  }
}

fn draw_life(pencil: Pencil, scene: Scene, timing: Timing) {
  for spot in scene.cave.ferns() {
    growth = openness(scene, spot, timing)
    center = pencil.layout.center_of(spot)
    life.draw_fern(pencil, center, spot, growth, timing.now)
    if growth > 0.0 {
      life.draw_butterfly(pencil, center, spot, growth, timing.now)
    }
  }

  for spot in scene.cave.roosts() {
    center = pencil.layout.center_of(spot)
    if scene.cave.tiles[spot].has_fallen {
      life.draw_swarm(pencil, center, spot, openness(scene, spot, timing), timing.now)
    } else {
      life.draw_roost(pencil, center, spot, timing.now)
    }
  }
}
