// A cave that's being made. It keeps the maker's limits, but needn't stand or have an answer.
import unicode
import ../caves/chart { old_skylight }
import ../rules/cave { Cave, Tile, span }
import ../rules/collapse { is_later, is_wave }
import ../rules/game { Game, lacks_only }
import ../rules/grid { Spot }
import ../rules/solver { after_strike }
import ../rules/support { is_stable }

pub const nameless = "A nameless cave"
pub const longest_name = 24
pub const most_strikes = 4
pub const most_pillars = 10

pub type Name = Text where it.char_count() <= longest_name
pub type StrikesAllowed = Int where 1 <= it <= most_strikes

pub table Brush  | label: Str {
  rock           | "Rock"
  floor          | "Bare floor"
  thin           | "Slab 1 thick"
  medium         | "Slab 2 thick"
  thick          | "Slab 3 thick"
  skylight       | "Old skylight"
  pillar         | "Pillar"
  cracked_pillar | "Cracked pillar"
  fern           | "Fern"
  roost          | "Roost"
  low_rubble     | "Old rubble 1 high"
  high_rubble    | "Old rubble 2 high"
}

pub type Refusal = at_the_edge | too_many_pillars

// All that can be dug.
pub const whole_grid = Cave {
  tiles: List.filled_by(grid.spot_count, spot => if grid.is_inland(spot) {
    Tile { ground: :floor }
  } else {
    Tile {}
  }),
}

// Rock, or a slab with one thing under it at most. The slab may have fallen, but not on a pillar.
pub fn is_draft_tile(tile: Tile) -> Bool {
  if tile.ground == :wall { return tile == Tile {} }
  if tile.is_pillar() {
    return tile.has_roof() and tile.life == :nothing and tile.rubble == 0
  }

  landed = if tile.has_fallen { tile.thickness } else { 0 }
  tile.rubble == landed or (tile.life == :nothing and landed + 1 <= tile.rubble <= landed + 2)
}

pub fn keeps_the_limits(cave: Cave) -> Bool {
  claim if result { cave.tiles.count(tile => tile.is_pillar()) <= 10 }

  cave.keeps_off_the_edge()
    and cave.tiles.all(tile => is_draft_tile(tile))
    and cave.tiles.count(tile => tile.is_pillar()) <= most_pillars
}

pub type Draft { pub name: Name, pub strikes_allowed: StrikesAllowed, pub readonly cave: Cave }
  claim keeps_the_limits(@cave)

// Returns none if that would break a limit.
pub fn Draft.of(name: Str, strikes_allowed: Int, cave: Cave) -> Draft? {
  claim (result is none)
    == not (name.char_count() <= 24 and 1 <= strikes_allowed <= 4 and keeps_the_limits(cave))
  claim if result is some(draft) {
    draft.name == name and draft.strikes_allowed == strikes_allowed and identical(draft.cave, cave)
  }

  if not keeps_the_limits(cave) { return none }
  Draft { name: try Name.of(name), strikes_allowed: try StrikesAllowed.of(strikes_allowed), cave }
}

pub fn Draft.title(self) -> Text {
  if unicode.trim(@name).is_empty() { nameless } else { @name }
}

pub fn Draft.clear(edit self) { @cave = Cave.solid_rock() }

// Takes another draft's tiles, and keeps its own name and strikes.
pub fn Draft.take_tiles(edit self, other: Draft) {
  claim @cave == other.cave and @name == old @name and @strikes_allowed == old @strikes_allowed

  @cave = other.cave
}

// The draft once its loose roof has come down, and any later waves after it.
pub fn Draft.after_fall(self) -> Draft {
  claim result.name == @name and result.strikes_allowed == @strikes_allowed
  claim any stages: [Cave] { is_collapse(@cave, stages, result.cave) }

  // Nothing is left hanging, and no rock, fern or roost is lost.
  claim is_stable(result.cave) and is_later(@cave, result.cave)

  stages = collapse.stages(@cave)
  proof waves_keep_the_limits(stages, stages.size - 1)
  Draft { ..self, cave: stages[stages.size - 1] }
}

// The stages go from one cave to the other by the waves of play, and none of those is empty.
spec fn is_collapse(before: Cave, stages: [Cave], after: Cave) -> Bool {
  stages.size >= 1
    and stages[0] == before
    and (every i in 1..stages.size {
      is_wave(stages[i - 1], stages[i]) and not is_stable(stages[i - 1])
    })
    and stages[stages.size - 1] == after
}

proof fn waves_keep_the_limits(stages: [Cave], last: Size) {
  require last < stages.size and keeps_the_limits(stages[0])
  require every i in 1..stages.size { is_wave(stages[i - 1], stages[i]) }
  claim keeps_the_limits(stages[last])
  decreases last

  if last > 0 {
    waves_keep_the_limits(stages, last - 1)
    a_wave_keeps_the_limits(stages[last - 1], stages[last])
  }
}

proof fn a_wave_keeps_the_limits(before: Cave, after: Cave) {
  require keeps_the_limits(before) and is_wave(before, after)
  claim keeps_the_limits(after)

  // A pillar holds its own slab, so no slab lands on one.
  prove every spot: Spot { is_draft_tile(after.tiles[spot]) } by {
    if before.tiles[spot].is_pillar() { support.one_path_is_enough(before, spot, [spot], span) }
  }

  no_pillar_is_gained(before.tiles, after.tiles)
}

proof fn no_pillar_is_gained(before: [Tile], after: [Tile]) {
  require before.size == after.size
  require every i, tile in after {
    if tile.is_pillar() { before[i].is_pillar() }
  }

  claim after.count(tile => tile.is_pillar()) <= before.count(tile => tile.is_pillar())

  if before.size > 0 { no_pillar_is_gained(before[1..], after[1..]) }
}

// What a maker counts on: a draft that lacks a game's pillar falls to the very cave that striking
// it would leave.
pub proof fn falls_as_in_play(draft: Draft, game: Game, pillar: Spot) {
  require lacks_only(game.cave, draft.cave, pillar)
  claim if after_strike(game, pillar) is some(next) { draft.after_fall().cave == next.cave }
}

pub fn Draft.paint(edit self, spot: Spot, brush: Brush) {
  spec before = old @cave
  spec is_eleventh = brush is :pillar | :cracked_pillar
    and not before.tiles[spot].is_pillar()
    and before.tiles.count(tile => tile.is_pillar()) == 10
  claim succeeds == (grid.is_inland(spot) and not is_eleventh)
  claim if fails { identical(self, old self) }
  claim @name == old @name and @strikes_allowed == old @strikes_allowed

  // Nothing falls or snaps, whatever this tile was holding up.
  claim every other: Spot { other == spot or @cave.tiles[other] == before.tiles[other] }

  if not grid.is_inland(spot) { fail Refusal.at_the_edge }
  tile = painted(@cave.tiles[spot], brush)
  if tile.is_pillar() and not @cave.tiles[spot].is_pillar() {
    if @cave.tiles.count(it => it.is_pillar()) == most_pillars { fail Refusal.too_many_pillars }
  }

  @cave.tiles[spot] = tile
}

fn painted(tile: Tile, brush: Brush) -> Tile {
  slab = if tile.has_roof() { tile } else { Tile { ground: :floor } }
  bare = Tile { ground: :floor, thickness: slab.thickness }
  match brush {
    :rock => Tile {}
    :floor => bare
    :thin => Tile { ..slab, thickness: 1 }
    :medium => Tile { ..slab, thickness: 2 }
    :thick => Tile { ..slab, thickness: 3 }
    :skylight => old_skylight
    :pillar => Tile { ..bare, ground: :pillar }
    :cracked_pillar => Tile { ..bare, ground: :cracked_pillar }
    :fern => Tile { ..bare, life: :fern }
    :roost => Tile { ..bare, life: :roost }
    :low_rubble => Tile { ..bare, rubble: 1 }
    :high_rubble => Tile { ..bare, rubble: 2 }
  }
}
