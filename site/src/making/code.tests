import ../caves/levels
import ../rules/cave { Life }
import ../rules/grid { Spot }
import ./draft { Brush, StrikesAllowed }
import ./sample_drafts { charted, scribbled }

test "any draft is read back from its code" (
  number: levels.Number,
  touches: List<(Spot, Brush)>,
  name: Text,
  strikes_allowed: StrikesAllowed,
) {
  var draft = scribbled(number, touches)
  draft.name = name.first_chars(24)
  draft.strikes_allowed = strikes_allowed
  expect read(write(draft)) == draft
}

test "each symbol stands for the tile that it did when a link was sent" {
  row = "##()1 2 3 1P2P3P1C2C3C1f2f3f1b2b3b1.2.3.1:2:3:"
  draft = Draft.of("Hiʻi #1", 3, chart.read("##\n ##{row}")) else panic("refused")
  code = "cave1-3{"a".repeat(33)}abcdefghijklmnopqrstuvw{"a".repeat(606)}4869cabb69202331z"
  expect write(draft) == code and read(code) == draft
}

test "each capital stands for the fallen slab that it did when a link was sent" {
  var cave = Cave.solid_rock()
  for i, (life, thickness, rubble) in [
    (Life.nothing, 2, 2), (:nothing, 3, 3),
    (:fern, 1, 1), (:fern, 2, 2), (:fern, 3, 3),
    (:roost, 1, 1), (:roost, 2, 2), (:roost, 3, 3),
    (:nothing, 1, 2), (:nothing, 2, 3), (:nothing, 3, 4),
    (:nothing, 1, 3), (:nothing, 2, 4), (:nothing, 3, 5),
  ] {
    cave.tiles[33 + i] = Tile { ..old_skylight, life, thickness: Thickness(thickness), rubble }
  }

  draft = Draft.of("", 1, cave) else panic("refused")
  code = "cave1-1{"a".repeat(33)}DELMNOPQRSTUVW{"a".repeat(615)}z"
  expect write(draft) == code and read(code) == draft
}

test "the longest code is short enough, and no part of it is a code" {
  var draft = charted(12)
  draft.name = "🦇".repeat(24)
  code = write(draft)
  expect code.size == 862
  for size in 0..code.size { expect read(code.first_bytes(size)) is none }
}

test "a code is refused if it's garbled or breaks a limit" {
  rock = "a".repeat(grid.spot_count)
  with_tiles = "cave1-1{rock[..33]}TILES{rock[44..]}z"
  expect read(with_tiles.replace("TILES", "fffffiiiiia")) is not none
  expect read("cave1-4{rock}{"41".repeat(24)}z") is not none
  for code in [
    with_tiles.replace("TILES", "fffffiiiiif"),
    with_tiles.replace("TILES", "aaaaaxaaaaa"),
    with_tiles.replace("TILES", "aaaaaCaaaaa"),
    with_tiles.replace("TILES", "aaaaaFaaaaa"),
    with_tiles.replace("TILES", "aaaaaXaaaaa"),
    with_tiles.replace("TILES", "aaaaaaaaaé"),
    "cave1-1c{rock[1..]}z",
    "cave1-1{rock[1..]}éz",
    "cave1-0{rock}z",
    "cave1-5{rock}z",
    "cave2-1{rock}z",
    "cave1-1{rock}{"41".repeat(25)}z",
    "cave1-1{rock}4z",
    "cave1-1{rock}ffz",
    "cave1-1{rock}zz",
  ] {
    expect read(code) is none
  }
}
