import ../caves/levels
import ../caves/wild
import ../rules/sample_caves { hall, pillar_of, spot }
import ../rules/support
import ./code
import ./sample_drafts { charted, scribbled, struck }

// The tile that a chart would write as these two characters.
fn tile_of(text: Str) -> Tile { chart.read("##\n ##{text}").tiles[spot(3, 1)] }

test "each brush gives the tile that it should, over rock, a skylight and a slab with a thing" {
  (brush, over_no_roof, over_a_roost, over_rubble) = each(
    (Brush.rock, "##", "##", "##"),
    (:floor, "1 ", "2 ", "3 "),
    (:thin, "1 ", "1b", "1:"),
    (:medium, "2 ", "2b", "2:"),
    (:thick, "3 ", "3b", "3:"),
    (:skylight, "()", "()", "()"),
    (:pillar, "1P", "2P", "3P"),
    (:cracked_pillar, "1C", "2C", "3C"),
    (:fern, "1f", "2f", "3f"),
    (:roost, "1b", "2b", "3b"),
    (:low_rubble, "1.", "2.", "3."),
    (:high_rubble, "1:", "2:", "3:"),
  )
  for (before, after) in [
    ("##", over_no_roof),
    ("()", over_no_roof),
    ("2b", over_a_roost),
    ("3:", over_rubble),
  ] {
    var draft = Draft.of("", 1, chart.read("##\n ##{before}")) else panic("refused")
    draft.paint(spot(3, 1), brush)
    expect draft.cave.tiles[spot(3, 1)] == tile_of(after)
  }
}

test "a pillar keeps through a change of thickness, and gives way to any other thing" {
  expect painted(tile_of("1C"), :thick) == tile_of("3C")
  expect painted(tile_of("2P"), :fern) == tile_of("2f")
  expect painted(tile_of("2P"), :floor) == tile_of("2 ")
}

test "painting over any fallen slab is like painting over an old skylight" (brush: Brush) {
  fallen = each(
    Tile { ..old_skylight, thickness: 3, rubble: 5 },
    Tile { ..old_skylight, life: :fern },
    Tile { ..old_skylight, life: :roost, thickness: 2, rubble: 2 },
  )
  expect is_draft_tile(fallen) and painted(fallen, brush) == painted(old_skylight, brush)
}

test "the whole grid can be dug, but for its edge" {
  draft = scribbled(1, List.filled_by(grid.spot_count, at => (at, Brush.floor)))

  // Ten rows have 29 tiles, and the nine between them have 30.
  expect draft.cave.spots_where(tile => tile.has_roof()).size == 560
  expect draft.cave.keeps_off_the_edge()
}

test "an eleventh pillar is refused, but one of the ten can be repainted" {
  var draft = charted(12)
  expect draft.paint(spot(4, 2), each(Brush.pillar, :cracked_pillar)) fails :too_many_pillars
  expect draft == charted(12)
  draft.paint(pillar_of(draft.cave, 'H'), :pillar)
  draft.paint(pillar_of(draft.cave, 'A'), :floor)
  draft.paint(spot(4, 2), :pillar)
  expect draft.cave.pillars().size == 10
}

test "every charted cave, and each wild one that's tried, is within the limits" {
  for number in 1..=levels.count {
    expect charted(number).cave == levels.load(number).start.cave
  }

  for seed in 0..12 {
    level = wild.generate(seed) else continue
    expect Draft.of(level.name, level.start.strikes_allowed, level.start.cave) is not none
  }
}

test "a name has up to 24 characters, whatever their size, and a blank one has a stand-in" {
  rock = Cave.solid_rock()
  expect Draft.of("🦇".repeat(24), 1, rock)?.title() == "🦇".repeat(24)
  expect Draft.of("a".repeat(25), 1, rock) is none
  expect Draft.of(each("", "  ", "\u{a0}\u{3000}"), 1, rock)?.title() == "A nameless cave"
}

test "a cave is no draft if a slab has two things under it, or no brush or fall gives a tile" {
  var odd = Cave.solid_rock()
  odd.tiles[spot(3, 1)] = each(
    Tile { ground: :pillar, life: :fern },
    Tile { ground: :cracked_pillar, rubble: 1 },
    Tile { ground: :floor, life: :roost, rubble: 2 },
    Tile { ground: :floor, rubble: 3 },
    Tile { ..old_skylight, life: :fern, rubble: 2 },
    Tile { ..old_skylight, rubble: 4 },
    Tile { ..old_skylight, thickness: 2 },
    Tile { ..old_skylight, ground: :pillar },
    Tile { ..old_skylight, ground: :cracked_pillar, rubble: 0 },
    Tile { has_fallen: true, rubble: 1 },
    Tile { life: :roost },
  )
  expect Draft.of("", 1, odd) is none
}

test "without any one pillar, a charted cave falls just as it does when that pillar is struck" {
  number = each(1..=levels.count)
  for i, at in charted(number).cave.pillars() {
    fallen = scribbled(number, [(at, :floor)]).after_fall()
    expect fallen == struck(number, u8(Int('A') + i)) and code.read(code.write(fallen)) == fallen
  }
}

test "a slab lands on the old rubble under it, and its heap holds roof in the next wave" {
  var draft = Draft.of("Hall", 3, hall()) else panic("refused")
  for (column, brush) in [
    (21, Brush.cracked_pillar),
    (15, :thick),
    (15, :high_rubble),
    (9, :fern),
  ] {
    draft.paint(spot(column, 5), brush)
  }

  fallen = draft.after_fall()
  row = List.filled_by(10, i => fallen.cave.tiles[spot(7 + 2 * i, 5)])
  expect row.map(tile => tile.rubble) == [1, 1, 1, 1, 5, 0, 0, 1, 1, 1]
  expect row[1].life == :fern and fallen.cave.pillars() == []
  expect fallen.name == "Hall" and fallen.strikes_allowed == 3
}

test "after any painting and falling, a draft stands, and its code and its Undo are exact" (
  number: levels.Number,
  rounds: [List<(Spot, Brush)>; 2],
) {
  var draft = charted(number)
  for touches in rounds {
    if draft.cave.pillars().first() is some(first) { draft.paint(first, :floor) }
    for (at, brush) in touches {
      draft.paint(at, brush) catch _ {}
    }

    fallen = draft.after_fall()
    expect support.is_stable(fallen.cave) and fallen.after_fall() == fallen
    expect code.read(code.write(fallen)) == fallen
    var undone = copy fallen
    undone.take_tiles(draft)
    expect undone == draft
    draft = fallen
  }
}
