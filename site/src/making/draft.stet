// A cave that's being made. It keeps the maker's limits, but needn't stand or have an answer.
import unicode
import ../caves/chart { old_skylight }
import ../rules/cave { Cave, Tile }
import ../rules/collapse
import ../rules/grid { Spot }

pub const nameless = "A nameless cave"
pub const longest_name = 24
pub const most_strikes = 4
pub const most_pillars = 10

pub type Name = Text where it.char_count() <= longest_name
pub type Strikes = Int where 1 <= it <= most_strikes

pub table Paint  | label: Str {
  rock           | "Rock"
  floor          | "Bare floor"
  thin           | "Slab 1 thick"
  medium         | "Slab 2 thick"
  thick          | "Slab 3 thick"
  skylight       | "Old skylight"
  pillar         | "Pillar"
  cracked_pillar | "Cracked pillar"
  fern           | "Fern"
  roost          | "Roost"
  low_rubble     | "Old rubble 1 high"
  high_rubble    | "Old rubble 2 high"
}

pub type Refusal = at_the_edge | too_many_pillars

// All that can be dug.
pub const whole_grid = Cave {
  tiles: List.filled_by(grid.spot_count, spot => if grid.is_inland(spot) {
    Tile { ground: :floor }
  } else {
    Tile {}
  }),
}

// Rock, or a slab with one thing under it at most. The slab may have fallen, but not on a pillar.
pub fn is_draft_tile(tile: Tile) -> Bool {
  if tile.ground == :wall { return tile == Tile {} }
  if tile.is_pillar() {
    return tile.has_roof() and tile.life == :nothing and tile.rubble == 0
  }

  landed = if tile.has_fallen { tile.thickness } else { 0 }
  tile.rubble == landed or (tile.life == :nothing and landed + 1 <= tile.rubble <= landed + 2)
}

pub fn keeps_the_limits(cave: Cave) -> Bool {
  claim if result { cave.tiles.count(tile => tile.is_pillar()) <= 10 }

  cave.keeps_off_the_edge()
    and cave.tiles.all(tile => is_draft_tile(tile))
    and cave.tiles.count(tile => tile.is_pillar()) <= most_pillars
}

pub type Draft { pub name: Name, pub strikes: Strikes, pub readonly cave: Cave }
  claim keeps_the_limits(@cave)

// Returns none if that would break a limit.
pub fn Draft.of(name: Str, strikes: Int, cave: Cave) -> Draft? {
  claim (result is none)
    == not (name.char_count() <= 24 and 1 <= strikes <= 4 and keeps_the_limits(cave))
  claim if result is some(draft) {
    draft.name == name and draft.strikes == strikes and identical(draft.cave, cave)
  }

  if not keeps_the_limits(cave) { return none }
  Draft { name: try Name.of(name), strikes: try Strikes.of(strikes), cave }
}

pub fn Draft.title(self) -> Text {
  if unicode.trim(@name).is_empty() { nameless } else { @name }
}

pub fn Draft.clear(edit self) { @cave = Cave.solid_rock() }

// Takes another draft's tiles, and keeps its own name and strikes.
pub fn Draft.take_tiles(edit self, other: Draft) { @cave = other.cave }

// The draft once its loose roof has come down, and any later waves after it.
pub fn Draft.after_fall(self) -> Draft {
  stages = collapse.stages(@cave)
  Draft { ..self, cave: stages[stages.size - 1] }
}

pub fn Draft.paint(edit self, spot: Spot, paint: Paint) {
  spec before = old @cave
  spec is_eleventh = paint is :pillar | :cracked_pillar
    and not before.tiles[spot].is_pillar()
    and before.tiles.count(tile => tile.is_pillar()) == 10
  claim succeeds == (grid.is_inland(spot) and not is_eleventh)
  claim if fails { identical(self, old self) }
  claim @name == old @name and @strikes == old @strikes

  // Nothing falls or snaps, whatever this tile was holding up.
  claim every other: Spot { other == spot or @cave.tiles[other] == before.tiles[other] }

  if not grid.is_inland(spot) { fail Refusal.at_the_edge }
  tile = painted(@cave.tiles[spot], paint)
  if tile.is_pillar() and not @cave.tiles[spot].is_pillar() {
    if @cave.tiles.count(it => it.is_pillar()) == most_pillars { fail Refusal.too_many_pillars }
  }

  @cave.tiles[spot] = tile
}

fn painted(tile: Tile, paint: Paint) -> Tile {
  slab = if tile.has_roof() { tile } else { Tile { ground: :floor } }
  bare = Tile { ground: :floor, thickness: slab.thickness }
  match paint {
    :rock => Tile {}
    :floor => bare
    :thin => Tile { ..slab, thickness: 1 }
    :medium => Tile { ..slab, thickness: 2 }
    :thick => Tile { ..slab, thickness: 3 }
    :skylight => old_skylight
    :pillar => Tile { ..bare, ground: :pillar }
    :cracked_pillar => Tile { ..bare, ground: :cracked_pillar }
    :fern => Tile { ..bare, life: :fern }
    :roost => Tile { ..bare, life: :roost }
    :low_rubble => Tile { ..bare, rubble: 1 }
    :high_rubble => Tile { ..bare, rubble: 2 }
  }
}
