import ../rules/sample_caves { pillar_of, spot }
import ./sample_drafts { charted, crowded, struck }

// The verdict in words, and then any answer that it would show.
fn said_of(draft: Draft) -> Text {
  verdict = known(draft, search(draft)) else panic("it has been searched")
  :winnable(_, shortest) = verdict else return verdict.sentence()
  "{verdict.sentence()} {shortest.map(it => draft.cave.letter_of(it)).join("")}"
}

test "First Light can't be won with A cracked, and needs its roost and a fern" {
  var draft = charted(1)
  expect said_of(draft) == "1 answer. B"
  draft.paint(pillar_of(draft.cave, 'A'), :cracked_pillar)
  expect said_of(draft) == "It can't be won."
  for home in each(draft.cave.roosts(), draft.cave.ferns()) { draft.paint(home, :floor) }
  expect said_of(draft) == "It needs a fern and a roost."
}

test "tiles with no support come first, and are counted" {
  var draft = charted(12)
  draft.paint(pillar_of(draft.cave, 'A'), :floor)
  expect said_of(draft) == "6 tiles have no support."

  // Only the middle of this room is three steps from its walls.
  draft.clear()
  expect said_of(draft) == "It needs a fern and a roost."
  for at in 0..grid.spot_count {
    if grid.distance(at, spot(20, 10)) <= 2 { draft.paint(at, :floor) }
  }

  expect said_of(draft) == "1 tile has no support."
}

test "a tall heap holds roof, a woken roost spoils a draft, and a fern has to be left to light" {
  expect said_of(struck(3, 'A')) == "1 answer. A"
  expect said_of(struck(1, 'A')) == "It can't be won."
  var lit = struck(1, 'B')
  expect said_of(lit) == "Every fern is already lit." and start_of(lit) is none
  lit.paint(lit.cave.roosts()[0], :floor)
  expect said_of(lit) == "It needs a fern and a roost."
}

test "each order counts, and the answer that's shown is the shortest and then the first" {
  set_time_limit(120s)
  var cathedral = charted(12), shared_load = charted(2)
  expect said_of(cathedral) == "1 answer. ACGE"
  cathedral.paint(pillar_of(cathedral.cave, 'H'), :pillar)
  expect said_of(cathedral) == "4 answers. ACEG"
  expect said_of(shared_load) == "2 answers. AB"
  shared_load.strikes_allowed = 3
  expect said_of(shared_load) == "10 answers. AB"
  expect said_of(crowded()) == "401 answers. J"
}

test "a search says nothing of other tiles or strikes, but outlasts a change of name" {
  var draft = charted(2)
  done = search(draft)
  expect known(draft, none) is none
  draft.name = "Renamed"
  expect known(draft, done) is some(:winnable(2, _))
  if each(true, false) { draft.strikes_allowed = 3 } else { draft.paint(spot(4, 4), :thick) }
  expect known(draft, done) is none
}
