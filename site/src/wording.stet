// The sentences that describe the cave.
import ./caves/levels { Level }
import ./rules/cave { Cave, Tile }
import ./rules/collapse { Change }
import ./rules/grid { Spot }
import ./scene { Replay }
import ./survey { Survey }

// What a strike did.
pub fn report(letter: Str, replay: Replay) -> Text {
  waves = replay.scenes.size - 1
  if waves == 0 { return "Pillar {letter} is out, and the roof held." }
  change = replay.total
  var text = "Pillar {letter} is out. {change.fallen.size.with_noun("tile", "tiles")} fell"
  if waves > 1 { text.add(" in {waves} waves") }
  if not change.heaps.is_empty() {
    text.add(", making {change.heaps.size.with_noun("tall heap", "tall heaps")}")
  }

  text + "."
}

// What a tile is, and what holds it up. The pillars have the letters that they had in `start`.
pub fn finding(start: Cave, cave: Cave, survey: Survey) -> Text {
  tile = cave.tiles[survey.spot]
  if tile.ground == :wall { return "Solid rock." }
  if tile.has_fallen { return skylight(tile) }
  slab = "Roof {tile.thickness} thick{what_is_under(tile)}"
  path = survey.path else return "{slab}. It has no path to a support."
  support = support_name(start, cave, path[path.size - 1])
  if path.size == 1 { return "{slab}, resting on {support}." }
  "{slab}. Held by {support}, {(path.size - 1).with_noun("tile", "tiles")} away."
}

fn skylight(tile: Tile) -> Text {
  if tile.is_tall_heap() {
    "A skylight over a heap {tile.rubble} high, which is tall enough to hold roof."
  } else {
    "A skylight over rubble {tile.rubble} high, which is too low to hold roof."
  }
}

fn what_is_under(tile: Tile) -> Text {
  match tile.life {
    :fern => ", over a fern"
    :roost => ", over a roost"
    :nothing if tile.rubble > 0 => ", over old rubble {tile.rubble} high"
    :nothing => ""
  }
}

fn support_name(start: Cave, cave: Cave, spot: Spot) -> Text {
  match cave.tiles[spot].ground {
    :wall => "the wall"
    :floor => "a tall heap"
    :pillar => "pillar {start.letter_of(spot)}"
    :cracked_pillar => "cracked pillar {start.letter_of(spot)}"
  }
}

// What the first wave would be, if a pillar were struck.
pub fn forecast(level: Level, change: Change) -> Text {
  if change.fallen.is_empty() { return "Knock it out now, and nothing falls." }
  fall = "Knock it out now, and {change.fallen.size.with_noun("tile falls", "tiles fall")}."
  if change.snapped.is_empty() { return fall }
  letters = change.snapped.map(spot => level.letter_of(spot))

  // A made cave can snap nine, which have to fit a phone's survey.
  others = letters[..letters.size - 1].join(if letters.size > 4 { ", " } else { " and " })
  listed = if others.is_empty() { letters[0] } else { "{others} and {letters[letters.size - 1]}" }
  "{fall} That snaps {listed}, so more may follow."
}
