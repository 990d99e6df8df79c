// How the roof comes down, one wave at a time.
import ./cave { Cave, Tile, is_in_order, span }
import ./grid { Spot }
import ./support { has_path_within, has_wall_within, is_loose, is_stable }

// A cracked pillar snaps when a slab lands this near. That's just beyond the roof that it holds.
pub const shock_reach = span + 1

pub spec fn is_unsupported(cave: Cave, spot: Spot) -> Bool {
  cave.tiles[spot].has_roof() and not has_path_within(cave, spot, span)
}

// What may happen to a tile over any number of waves: fallen roof stays down, all of its rock is in
// the heap below it, and nothing else changes but that a pillar may go.
pub spec fn is_later_tile(before: Tile, after: Tile) -> Bool {
  has_dropped = after.has_fallen and not before.has_fallen
  (after.has_fallen or not before.has_fallen)
    and after.rubble == before.rubble + (if has_dropped { before.thickness } else { 0 })
    and after.thickness == before.thickness
    and after.life == before.life
    and (after.ground == before.ground or (before.is_pillar() and after.ground == :floor))
}

pub spec fn is_later(before: Cave, after: Cave) -> Bool {
  every spot: Spot { is_later_tile(before.tiles[spot], after.tiles[spot]) }
}

// One wave drops every unsupported tile and no other. Support is judged before any of them lands.
pub spec fn is_wave(before: Cave, after: Cave) -> Bool {
  is_later(before, after)
    and (every spot: Spot {
      after.tiles[spot].has_fallen
        == (before.tiles[spot].has_fallen or is_unsupported(before, spot))
    })
    and every spot: Spot {
      (after.tiles[spot].ground != before.tiles[spot].ground) == snaps(before, spot)
    }
}

pub spec fn snaps(cave: Cave, pillar: Spot) -> Bool {
  cave.tiles[pillar].ground == :cracked_pillar and any spot: Spot {
    is_unsupported(cave, spot) and grid.distance(spot, pillar) <= shock_reach
  }
}

// What a player counts on: a prop isn't lost, and nor is the roof that touches it.
pub proof fn a_prop_keeps_its_roof(before: Cave, after: Cave, prop: Spot, spot: Spot) {
  require is_wave(before, after)
  require before.tiles[prop].ground == :wall or before.tiles[prop].rubble >= 3
  require grid.is_inland(spot) and grid.distance(spot, prop) == 1
  claim after.tiles[prop].ground == :wall or after.tiles[prop].rubble >= 3
  claim after.tiles[spot].has_fallen == before.tiles[spot].has_fallen

  if before.tiles[spot].has_roof() { support.one_path_is_enough(before, spot, [spot, prop], span) }
}

// Roof that a wall held is still standing, and a wall still holds it.
pub spec fn keeps_wall_roof(before: Cave, after: Cave) -> Bool {
  every spot: Spot {
    if before.tiles[spot].has_roof() and has_wall_within(before, spot, span) {
      after.tiles[spot].has_roof() and has_wall_within(after, spot, span)
    }
  }
}

// Every tile on a path to a wall is held by that wall, so a wave breaks no such path.
proof fn a_wave_keeps_wall_roof(before: Cave, after: Cave) {
  require is_wave(before, after)
  claim keeps_wall_roof(before, after)

  prove every path: [Spot] {
    if 1 <= path.size <= span + 1 and support.is_wall_path(before, path[0], path) {
      support.is_wall_path(after, path[0], path)
    }
  } by {
    if path.size > 1 { support.one_path_is_enough(before, path[1], path[1..], span) }
  }
}

pub fn loose_spots(cave: Cave) -> List<Spot> {
  claim every spot: Spot { result.has(spot) == is_loose(cave, spot) }
  claim is_in_order(result)

  var loose = List<Spot>()
  for spot in 0..grid.spot_count {
    invariant every other: Spot { loose.has(other) == (other < spot and is_loose(cave, other)) }

    if is_loose(cave, spot) { loose.push(spot) }
  }

  loose
}

fn tile_after_wave(take tile: Tile, spot: Spot, falling: [Spot]) -> Tile {
  if falling.has(spot) {
    tile.has_fallen = true
    tile.rubble += tile.thickness
  }

  if tile.ground == :cracked_pillar and falling.any(it => grid.distance(it, spot) <= shock_reach) {
    tile.ground = :floor
  }

  tile
}

pub fn after_wave(cave: Cave) -> Cave {
  claim is_wave(cave, result)
  claim keeps_wall_roof(cave, result) by { a_wave_keeps_wall_roof(cave, result) }

  falling = loose_spots(cave)
  Cave {
    tiles: List.filled_by(
      grid.spot_count,
      spot => tile_after_wave(cave.tiles[spot], spot, falling),
    ),
  }
}

// The cave as it's given, and then as it is after each wave, until nothing more falls.
pub fn stages(take cave: Cave) -> List<Cave> {
  claim result.size >= 1 and result[0] == old cave
  claim every i in 1..result.size {
    is_wave(result[i - 1], result[i]) and not is_stable(result[i - 1])
  }

  claim is_stable(result[result.size - 1]) and is_later(old cave, result[result.size - 1])
  claim keeps_wall_roof(old cave, result[result.size - 1])
  claim terminates

  var stages: List<Cave> = [cave]
  while not is_stable(cave) {
    invariant stages.size >= 1
      and stages[0] == old cave
      and identical(stages[stages.size - 1], cave)

    // Each stage is one wave on from the last, so the rubble adds up over all of them.
    invariant every i in 1..stages.size {
      is_wave(stages[i - 1], stages[i]) and not is_stable(stages[i - 1])
    }

    // Every wave drops at least one tile, so the collapse ends.
    decreases cave.tiles.count(tile => tile.has_roof())

    cave = after_wave(cave)
    stages.push(cave)
  }

  stages
}

// What differs between two stages, for the page to show and tell.
pub data Change { fallen: List<Spot>, heaps: List<Spot>, snapped: List<Spot> }

pub spec fn is_change(before: Cave, after: Cave, change: Change) -> Bool {
  is_in_order(change.fallen)
    and is_in_order(change.heaps)
    and is_in_order(change.snapped)
    and every spot: Spot {
      (was, now) = (before.tiles[spot], after.tiles[spot])
      change.fallen.has(spot) == (was.has_roof() and now.has_fallen)
        and change.heaps.has(spot) == (was.has_roof() and now.has_fallen and now.rubble >= 3)
        and change.snapped.has(spot) == (was.is_pillar() and not now.is_pillar())
    }
}

// The change lists just what the next wave does to this cave, which is nothing if it's stable.
pub spec fn is_next_wave(cave: Cave, change: Change) -> Bool {
  is_in_order(change.fallen) and is_in_order(change.snapped) and every spot: Spot {
    change.fallen.has(spot) == is_unsupported(cave, spot)
      and change.snapped.has(spot) == snaps(cave, spot)
  }
}

pub fn change_between(before: Cave, after: Cave) -> Change {
  claim is_change(before, after, result)
  claim if is_wave(before, after) { is_next_wave(before, result) }
  claim if is_wave(before, after) and not is_stable(before) { not result.fallen.is_empty() }
  claim if is_stable(before) and identical(before, after) { is_next_wave(before, result) }

  fallen = before.spots_where(tile => tile.has_roof()).filter(it => after.tiles[it].has_fallen)
  Change {
    heaps: fallen.filter(it => after.tiles[it].is_tall_heap()),
    snapped: before.pillars().filter(it => not after.tiles[it].is_pillar()),
    fallen,
  }
}
