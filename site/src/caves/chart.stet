// Reads a cave from a chart, which has two characters for each tile. Every other row is indented.
//
//     ##  rock             1   a thin slab, and likewise 2 and 3     ()  an old skylight
//
// After a slab's thickness comes what's under it:
//
//     P  a pillar          f  a fern          .  old rubble, one high
//     C  a cracked pillar  b  a roost         :  old rubble, two high
import ../rules/cave { Cave, Thickness, Tile }
import ../rules/grid

pub const old_skylight = Tile { ground: :floor, has_fallen: true, rubble: 1 }

pub data BadChart { row: Int, column: Int }

pub fn read(chart: Str) -> Cave {
  var cave = Cave.solid_rock()
  for row, line in chart.lines() {
    for column in row % 2..line.size - 1 by 2 {
      tile = read_tile(line[column], line[column + 1]) else fail BadChart { row, column }
      if tile.ground == :wall { continue }
      spot = grid.spot_at(column, row) else fail BadChart { row, column }
      if not grid.is_inland(spot) { fail BadChart { row, column } }
      cave.tiles[spot] = tile
    }
  }

  cave
}

fn read_tile(above: u8, below: u8) -> Tile? {
  if above == '#' and below == '#' { return Tile {} }
  if above == '(' and below == ')' { return old_skylight }
  slab = Tile { ground: :floor, thickness: try Thickness.of(Int(above) - Int('0')) }
  match below {
    ' ' => slab
    'P' => Tile { ..slab, ground: :pillar }
    'C' => Tile { ..slab, ground: :cracked_pillar }
    'f' => Tile { ..slab, life: :fern }
    'b' => Tile { ..slab, life: :roost }
    '.' => Tile { ..slab, rubble: 1 }
    ':' => Tile { ..slab, rubble: 2 }
    else => none
  }
}
