// What holds the roof up.
import ./cave { Cave, span }
import ./grid { Spot }

type Reach = Int where 0 <= it <= span

// The rule itself: a path starts at the tile, steps from neighbor to neighbor through unbroken
// roof, and ends at a wall, a pillar or a tall heap.
pub spec fn is_path(cave: Cave, from: Spot, path: [Spot]) -> Bool {
  path.size >= 1
    and path[0] == from
    and cave.tiles[path[path.size - 1]].is_support()
    and every i in 0..path.size - 1 {
      cave.tiles[path[i]].has_roof() and grid.steps.has(path[i + 1] - path[i])
    }
}

pub spec fn has_path_within(cave: Cave, from: Spot, reach: Int) -> Bool {
  any path: [Spot] { is_path(cave, from, path) and path.size <= reach + 1 }
}

pub proof fn one_path_is_enough(cave: Cave, from: Spot, path: [Spot], reach: Int) {
  require is_path(cave, from, path) and path.size <= reach + 1
  claim has_path_within(cave, from, reach)
}

// A tile that's next to the start of a path has a path that's one step longer.
proof fn paths_extend(cave: Cave, from: Spot, next: Spot, reach: Reach) {
  require cave.tiles[from].has_roof() and grid.steps.has(next - from)
  require has_path_within(cave, next, reach - 1)
  claim has_path_within(cave, from, reach)

  prove every path: [Spot] {
    if is_path(cave, next, path) and path.size <= reach { has_path_within(cave, from, reach) }
  } by {
    one_path_is_enough(cave, from, [from] + path, reach)
  }
}

// A path that leaves a tile goes on as a shorter path from one of its neighbors.
proof fn paths_go_through_a_neighbor(cave: Cave, from: Spot, reach: Int) {
  require not cave.tiles[from].is_support()
  require every step in grid.steps {
    if Spot.of(from + step) is some(next) { not has_path_within(cave, next, reach - 1) }
  }

  claim not has_path_within(cave, from, reach)

  prove every path: [Spot] {
    if is_path(cave, from, path) { path.size >= 2 and is_path(cave, path[1], path[1..]) }
  }
}

// Says whether there's such a path without building it, since a search asks this very often.
fn is_held_within(cave: Cave, spot: Spot, reach: Reach) -> Bool {
  claim result == has_path_within(cave, spot, reach)
  decreases reach

  if cave.tiles[spot].is_support() {
    proof one_path_is_enough(cave, spot, [spot], reach)
    return true
  }

  if reach == 0 or not cave.tiles[spot].has_roof() { return false }
  for step in grid.steps {
    next = Spot.of(spot + step) else continue
    if is_held_within(cave, next, reach - 1) {
      proof paths_extend(cave, spot, next, reach)
      return true
    }
  }

  proof paths_go_through_a_neighbor(cave, spot, reach)
  false
}

// Whether the tile is roof that has nothing to hold it up.
pub fn is_loose(cave: Cave, spot: Spot) -> Bool {
  claim result == (cave.tiles[spot].has_roof() and not has_path_within(cave, spot, span))

  cave.tiles[spot].has_roof() and not is_held_within(cave, spot, span)
}

pub fn is_stable(cave: Cave) -> Bool {
  claim result == every spot: Spot {
    if cave.tiles[spot].has_roof() { has_path_within(cave, spot, span) }
  }

  for spot in 0..grid.spot_count {
    if is_loose(cave, spot) { return false }
  }

  true
}

fn path_within(cave: Cave, spot: Spot, reach: Reach) -> List<Spot>? {
  claim if result is none { not has_path_within(cave, spot, reach) }
  claim if result is some(path) { is_path(cave, spot, path) and path.size <= reach + 1 }
  decreases reach

  if cave.tiles[spot].is_support() { return [spot] }
  if reach == 0 or not cave.tiles[spot].has_roof() { return none }
  for step in grid.steps {
    next = Spot.of(spot + step) else continue
    if path_within(cave, next, reach - 1) is some(rest) { return [spot] + rest }
  }

  proof paths_go_through_a_neighbor(cave, spot, reach)
  none
}

// A shortest path from a tile to a support, or none if there isn't one within the span.
pub fn path_to_support(cave: Cave, spot: Spot) -> List<Spot>? {
  claim if result is none { not has_path_within(cave, spot, span) }
  claim if result is some(path) {
    is_path(cave, spot, path)
      and path.size <= span + 1
      and not has_path_within(cave, spot, path.size - 2)
  }

  for reach in 0..=span {
    if path_within(cave, spot, reach) is some(path) { return path }
  }

  none
}

// A path that ends at a wall doesn't depend on any pillar.
pub spec fn is_wall_path(cave: Cave, from: Spot, path: [Spot]) -> Bool {
  is_path(cave, from, path) and cave.tiles[path[path.size - 1]].ground == :wall
}

pub spec fn has_wall_within(cave: Cave, from: Spot, reach: Int) -> Bool {
  any path: [Spot] { is_wall_path(cave, from, path) and path.size <= reach + 1 }
}

// Whether the tile is roof that a wall holds. No strike can bring such a tile down.
pub fn is_held_by_a_wall(cave: Cave, spot: Spot) -> Bool {
  claim result == (cave.tiles[spot].has_roof() and has_wall_within(cave, spot, span))

  cave.tiles[spot].has_roof() and reaches_a_wall(cave, spot, span)
}

fn reaches_a_wall(cave: Cave, spot: Spot, reach: Reach) -> Bool {
  claim result == has_wall_within(cave, spot, reach)
  decreases reach

  if cave.tiles[spot].ground == :wall {
    prove is_wall_path(cave, spot, [spot])
    return true
  }

  if reach == 0 or not cave.tiles[spot].has_roof() { return false }
  for step in grid.steps {
    next = Spot.of(spot + step) else continue
    if reaches_a_wall(cave, next, reach - 1) {
      prove every path: [Spot] {
        if is_wall_path(cave, next, path) { is_wall_path(cave, spot, [spot] + path) }
      }

      return true
    }
  }

  prove every path: [Spot] {
    if is_wall_path(cave, spot, path) { path.size >= 2 and is_wall_path(cave, path[1], path[1..]) }
  }

  false
}
