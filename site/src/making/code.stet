// A draft as text, for a link or a save. Links that have been sent have to go on working, so a
// symbol never changes its meaning, and a new layout needs a new beginning.
//
//     cave1-   the strikes   a symbol for each tile   the name in hex   z
//
// The z is nowhere else, so a code that's cut short is never the code of another draft.
import codec
import ../caves/chart { old_skylight }
import ../rules/cave { Cave, Thickness, Tile }
import ../rules/grid
import ./draft { Draft, is_draft_tile }

const beginning = "cave1-"
const tiles_at = beginning.size + 1
const name_at = tiles_at + grid.spot_count
const to_capital: u8 = 'a' - 'A'

pub fn write(draft: Draft) -> Text {
  claim result.size < 900

  symbols = draft.cave.tiles.map(tile => encode_tile(tile)).utf8_lossy()
  "{beginning}{draft.strikes_allowed}{symbols}{codec.hex(draft.name)}z"
}

// Returns none if the text is anything but the code of a draft.
pub fn read(code: Str) -> Draft? {
  if code.size <= name_at or not code.starts_with(beginning) or not code.ends_with("z") {
    return none
  }

  tiles = try read_tiles(code.bytes[tiles_at..name_at])
  name = try codec.from_hex(code.bytes[name_at..code.size - 1])
  Draft.of(try name.utf8(), Int(code[beginning.size]) - Int('0'), Cave { tiles })
}

fn read_tiles(symbols: [u8]) -> List<Tile>? {
  claim (result is none) == any symbol in symbols { decode_tile(symbol) is none }
  claim if result is some(tiles) {
    tiles.size == symbols.size and every i, symbol in symbols { decode_tile(symbol) == tiles[i] }
  }

  var tiles = List<Tile>()
  for symbol in symbols { tiles.push(try decode_tile(symbol)) }
  tiles
}

// What a maker counts on: a code gives back every tile, the name and the strikes, or else nothing.
pub proof fn reads_back(draft: Draft, cut_short: Str) {
  claim read(write(draft)) == draft
  claim if write(draft).starts_with(cut_short) and cut_short != write(draft) {
    read(cut_short) is none
  }

  code = write(draft).bytes
  prove code[tiles_at..name_at] == draft.cave.tiles.map(tile => encode_tile(tile))
  prove code[name_at..code.size - 1] == codec.hex(draft.name).bytes
  prove code[beginning.size] == Int('0') + draft.strikes_allowed
  codec.hex_round_trip(draft.name.bytes)
}

// Rock is a and an old skylight is b. Slabs are from c to w, with three thicknesses for each thing.
// Any other fallen slab has the capital of the symbol that it had while it stood.
fn encode_tile(tile: Tile) -> u8 {
  claim 'a' <= result <= 'w' or 'C' <= result <= 'W'
  claim if is_draft_tile(tile) { decode_tile(result) == tile }

  if tile.ground == :wall { return 'a' }
  if tile == old_skylight { return 'b' }
  old_rubble = if tile.has_fallen { tile.rubble - tile.thickness } else { tile.rubble }
  thin = match (tile.ground, tile.life, old_rubble) {
    (:pillar, _, _) => 'f'
    (:cracked_pillar, _, _) => 'i'
    (_, :fern, _) => 'l'
    (_, :roost, _) => 'o'
    (_, _, 1) => 'r'
    (_, _, 2) => 'u'
    else => 'c'
  }

  symbol = u8(Int(thin) + tile.thickness - 1)
  if tile.has_fallen { symbol - to_capital } else { symbol }
}

fn decode_tile(symbol: u8) -> Tile? {
  match symbol {
    'a' => Tile {}
    'b' => old_skylight
    'D' | 'E' | 'L'..='W' => {
      slab = try decode_slab(symbol + to_capital)
      Tile { ..slab, has_fallen: true, rubble: slab.rubble + slab.thickness }
    }
    else => decode_slab(symbol)
  }
}

fn decode_slab(symbol: u8) -> Tile? {
  slab = Tile { ground: :floor, thickness: Thickness((Int(symbol) - Int('c')).floor_mod(3) + 1) }
  match symbol {
    'c'..='e' => slab
    'f'..='h' => Tile { ..slab, ground: :pillar }
    'i'..='k' => Tile { ..slab, ground: :cracked_pillar }
    'l'..='n' => Tile { ..slab, life: :fern }
    'o'..='q' => Tile { ..slab, life: :roost }
    'r'..='t' => Tile { ..slab, rubble: 1 }
    'u'..='w' => Tile { ..slab, rubble: 2 }
    else => none
  }
}
