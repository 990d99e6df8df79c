// Small caves for the tests, and ways to name a tile in any cave.
import ./cave { Cave, Tile }
import ./grid { Spot }

pub fn spot(column: Int, row: Int) -> Spot { grid.spot_at(column, row) else panic("not a tile") }

pub fn pillar_of(cave: Cave, letter: u8) -> Spot { cave.pillars()[letter - 'A'] }

// A hall under thin roof. Its walls are too far off to hold anything in row 5, from column 7 to 25.
pub fn hall() -> Cave {
  var cave = Cave.solid_rock()
  for at in 0..grid.spot_count {
    if 2 <= grid.column_of(at) <= 30 and 3 <= grid.row_of(at) <= 7 {
      cave.tiles[at] = Tile { ground: :floor }
    }
  }

  cave
}

// The hall, with a pillar at either end of its middle row. The thick slab by the west pillar can
// hold the roost's roof, but only if it's down before the east pillar goes.
pub fn two_pillar_hall() -> Cave {
  var cave = hall()
  cave.tiles[spot(11, 5)].ground = :pillar
  cave.tiles[spot(21, 5)].ground = :pillar
  cave.tiles[spot(15, 5)].thickness = 3
  cave.tiles[spot(9, 5)].life = :fern
  cave.tiles[spot(23, 5)].life = :fern
  cave.tiles[spot(19, 5)].life = :roost
  cave
}
