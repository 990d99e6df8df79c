// A cave at one moment: what stands on its floor, and what's left of its roof.
import ./grid { Spot }

// How many steps a support reaches through the roof.
pub const span = 2

// A heap of this height touches the roof.
pub const tall_heap = 3

pub type Thickness = Int where 1 <= it <= 3
pub type Ground = wall | floor | pillar | cracked_pillar
pub type Life = nothing | fern | roost

pub data Tile {
  ground: Ground = :wall,
  life: Life = :nothing,
  thickness: Thickness = 1,
  has_fallen: Bool = false,
  rubble: Int = 0,
}

pub fn Tile.is_pillar(self) -> Bool { @ground is :pillar | :cracked_pillar }

pub fn Tile.is_tall_heap(self) -> Bool { @rubble >= tall_heap }

// Whether the slab would land as a tall heap, with any rubble that's under it now.
pub fn Tile.would_make_tall_heap(self) -> Bool { @thickness + @rubble >= tall_heap }

pub fn Tile.is_support(self) -> Bool { @ground == :wall or @is_pillar() or @is_tall_heap() }

pub fn Tile.has_roof(self) -> Bool { @ground != :wall and not @has_fallen }

pub data Cave { tiles: List<Tile> } where tiles.size == grid.spot_count

pub fn Cave.solid_rock() -> Cave { Cave { tiles: List.filled(grid.spot_count, Tile {}) } }

// A step from the grid's edge would wrap round it, so a cave that's played has only rock there.
pub fn Cave.keeps_off_the_edge(self) -> Bool {
  claim result == every spot: Spot { grid.is_inland(spot) or @tiles[spot].ground == :wall }

  for spot in 0..grid.spot_count {
    if not grid.is_inland(spot) and @tiles[spot].ground != :wall { return false }
  }

  true
}

// A list's size is used as a count of tiles, so none may be in it twice.
pub spec fn is_in_order(spots: [Spot]) -> Bool {
  every later in 0..spots.size {
    every earlier in 0..later { spots[earlier] < spots[later] }
  }
}

// The spots of the tiles that pass a test, in reading order.
pub fn Cave.spots_where(self, passes: fn(Tile) -> Bool) -> List<Spot> {
  claim every spot: Spot { result.has(spot) == passes(@tiles[spot]) }
  claim is_in_order(result)

  var spots = List<Spot>()
  for spot in 0..grid.spot_count {
    if passes(@tiles[spot]) { spots.push(spot) }
  }

  spots
}

pub fn Cave.pillars(self) -> List<Spot> {
  claim every spot: Spot { result.has(spot) == @tiles[spot].is_pillar() }
  claim is_in_order(result)

  @spots_where(tile => tile.is_pillar())
}

// Pillars are lettered in reading order.
pub fn Cave.letter_of(self, pillar: Spot) -> Text {
  position = @pillars().find(pillar) else panic("there's no pillar here")
  "{Char(u8(Int('A') + position))}"
}

pub fn Cave.ferns(self) -> List<Spot> {
  claim every spot: Spot { result.has(spot) == (@tiles[spot].life == :fern) }
  claim is_in_order(result)

  @spots_where(tile => tile.life == :fern)
}

pub fn Cave.roosts(self) -> List<Spot> {
  claim every spot: Spot { result.has(spot) == (@tiles[spot].life == :roost) }
  claim is_in_order(result)

  @spots_where(tile => tile.life == :roost)
}
