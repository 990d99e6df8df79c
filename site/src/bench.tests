import test_tabs { BrowserTab, css, wait }
import ./caves/levels
import ./driver { cave_name, color_at, color_of, copy_link, fallen_tiles, goals, has_finished_none }
import ./driver { is_sunlit, knock_out, layout_of, make_from, open_as_a_friend, open_cave }
import ./driver { open_game, open_maker, paint, paste_link, point_at_draft, point_away, reload }
import ./driver { remark, saved_draft, shown_answer, verdict }
import ./making/sample_drafts { charted, crowded, held_by_b, opened_by_hand, scribbled, struck }
import ./rules/cave
import ./rules/collapse
import ./rules/grid { Spot }
import ./rules/sample_caves { pillar_of, spot }

with test_tabs

fn offers(tab: BrowserTab) -> List<Text> { tab.texts(css(".offers button:enabled")) }

test "the verdict follows each change to First Light, and each Undo" {
  tab = open_game()
  open_maker(tab)
  first = charted(1)
  expect tab.value("Name") == "First Light" and tab.value("Strikes") == "1"
  expect verdict(tab) == "1 answer." and shown_answer(tab) == "B"
  expect offers(tab) == ["Show answer", "Play it", "Copy link"]
  paint(tab, "Cracked pillar", [pillar_of(first.cave, 'A')])
  expect verdict(tab) == "It can't be won." and offers(tab) == []
  tab.click("Undo")
  paint(tab, "Bare floor", first.cave.roosts())
  expect verdict(tab) == "It needs a fern and a roost." and offers(tab) == []
  tab.click("Undo")
  expect verdict(tab) == "1 answer." and tab.count(css(".answer")) == 0
  tab.click("Clear")
  expect verdict(tab) == "It needs a fern and a roost."
  tab.click("Undo")
  expect verdict(tab) == "1 answer." and saved_draft(tab) == first
}

// The tiles near this one that are outlined in red.
fn marked_near(tab: BrowserTab, middle: Spot) -> List<Spot> {
  point_away(tab)
  wait(400ms)
  fitted = layout_of(tab, draft.whole_grid)
  draft.whole_grid.spots_where(tile => tile.has_roof()).filter(it => {
    if grid.distance(it, middle) > 3 { return false }
    color = color_at(tab, fitted.pixel_of(it).moved(0.0, 0.48 * fitted.scale))
    color.r > 220 and color.g < 120
  })
}

test "roof that loses its pillar is marked but stands, and outlasts a reload beside the attempt" {
  set_time_limit(120s)
  tab = open_cave("The Cathedral")
  knock_out(tab, "A")
  open_maker(tab)
  var expected = charted(12)
  (a, h) = (pillar_of(expected.cave, 'A'), pillar_of(expected.cave, 'H'))
  expect tab.value("Strikes") == "4" and verdict(tab) == "1 answer."
  expect shown_answer(tab) == "A, C, G, E"
  paint(tab, "Pillar", [spot(24, 6)])
  expect tab.is_visible("A cave can have ten pillars at most.") and tab.is_visible("A, C, G, E")
  paint(tab, "Pillar", [h])
  expect verdict(tab) == "4 answers." and shown_answer(tab) == "A, C, E, G"
  expect marked_near(tab, a) == []
  paint(tab, "Bare floor", [a])
  expect verdict(tab) == "6 tiles have no support." and offers(tab) == []

  expected.paint(h, :pillar)
  expected.paint(a, :floor)
  expect marked_near(tab, a) == collapse.loose_spots(expected.cave)
  for (at, text) in [
    (spot(22, 6), "Roof 1 thick, over a fern. It has no path to a support."),
    (spot(34, 6), "Roof 1 thick, resting on pillar A."),
    (spot(18, 10), "Roof 1 thick, resting on cracked pillar E."),
    (spot(25, 13), "Roof 1 thick, resting on cracked pillar I."),
    (spot(36, 6), "Roof 1 thick. Held by pillar A, 1 tile away."),
    (spot(50, 18), "Solid rock."),
  ] {
    point_at_draft(tab, at)
    expect remark(tab) == text
  }

  reload(tab)
  expect cave_name(tab) == "The Cathedral" and goals(tab) == ["3/5", "3/3", "3"]
  open_maker(tab)
  expect saved_draft(tab) == expected and verdict(tab) == "6 tiles have no support."
}

test "an answer shows until the next change, even one of the name or from another tab" {
  tab = make_from("A Shared Load")
  expect verdict(tab) == "2 answers." and shown_answer(tab) == "A, B"
  tab.type("Name", "Mine")
  expect tab.texts(css(".judgment p")) == ["2 answers."] and shown_answer(tab) == "A, B"
  make_from("First Light").type("Strikes", "3")
  expect verdict(tab) == "10 answers." and tab.count(css(".answer")) == 0
}

test "the maker says when it's searching, and no count shows beside the wrong strikes" {
  set_time_limit(120s)
  tab = make_from("First Light")
  tab.type("Strikes", "4")
  paint(tab, "Pillar", [spot(4, 2)])
  paint(tab, "Pillar", [spot(3, 3), spot(15, 3)])
  expect saved_draft(tab) == crowded()
  expect tab.texts(css(".verdict")) == ["Searching for answers…"] and offers(tab) == []
  expect verdict(tab) == "401 answers." and shown_answer(tab) == "J"

  // The search for three strikes is waiting, running or over when the next change comes.
  tab.type("Strikes", "3")
  wait(each(0ms, 105ms, 200ms))
  tab.type("Strikes", "1")
  always(
    () => tab.texts(css(".verdict"))[0] is "Searching for answers…" | "1 answer.",
    () => wait(1s),
  )
  expect verdict(tab) == "1 answer."
}

test "a made cave is played and won, and finishes no charted cave" {
  set_time_limit(120s)
  tab = make_from("The Prop")
  paint(tab, "Slab 2 thick", [spot(21, 5)])
  expect verdict(tab) == "It can't be won."
  paint(tab, "Old rubble 1 high", [spot(21, 5)])
  expect verdict(tab) == "1 answer." and shown_answer(tab) == "A, B"
  tab.type("Name", " ")
  tab.click("Play it")
  expect cave_name(tab) == "A nameless cave" and tab.is_visible("Your own cave")
  tab.hover("Knock out pillar A")
  expect tab.texts(css(".forecast")) == ["Knock it out now, and 5 tiles fall."]
  knock_out(tab, "B")
  tab.click("Take it back")
  knock_out(tab, "AB")
  expect tab.is_visible("Daylight!")
  tab.click("Caves")
  expect has_finished_none(tab)
}

test "later painting changes no attempt, and a link changes no draft" {
  set_time_limit(120s)
  tab = make_from("The Prop")
  expect verdict(tab) == "1 answer."
  tab.click("Play it")
  knock_out(tab, "A")
  tab.click("Back to the maker")
  tab.click("Clear")
  reload(tab)
  expect tab.texts(css(".pillars .gone")) == ["A"] and goals(tab) == ["1/2", "2/2", "1"]
  knock_out(tab, "B")
  expect tab.is_visible("Daylight!")

  tab.click("Back to the maker")
  paste_link(tab, code.write(charted(2)))
  expect cave_name(tab) == "A Shared Load" and not tab.is_visible("Back to the maker")
  open_maker(tab)
  expect saved_draft(tab)?.cave == cave.Cave.solid_rock() and tab.value("Name") == "The Prop"
}

test "a copied link opens just that cave in another browser, even if nothing can be saved" {
  set_time_limit(120s)
  name = "Pele & <b>Hiʻiaka</b> #1"
  tab = open_cave("A Shared Load")
  tab.set_storage_full(each(false, true))
  open_maker(tab)
  expect verdict(tab) == "2 answers." and shown_answer(tab) == "A, B"
  tab.type("Strikes", "3")
  tab.type("Name", name)
  expect verdict(tab) == "10 answers."
  address = copy_link(tab)
  expect tab.is_visible("Link copied.")
  tab.click("Clear")
  expect address.size < 2000

  friend = open_as_a_friend(address)
  expect cave_name(friend) == name and goals(friend) == ["0/2", "1/1", "3"]
  open_maker(friend)
  expect saved_draft(friend) == draft.Draft.of(name, 3, charted(2).cave)
}

const fall = "Let them fall"

// Opens the maker on a charted cave, paints bare floor on a pillar, and lets the roof fall.
fn fall_without(number: levels.Number, letter: u8) -> BrowserTab {
  tab = make_from(charted(number).name)
  paint(tab, "Bare floor", [pillar_of(charted(number).cave, letter)])
  tab.click(fall)
  tab
}

test "the marked tiles can be let fall, and one Undo puts them back" {
  set_time_limit(120s)
  tab = make_from("A Shared Load")
  b = pillar_of(charted(2).cave, 'B')
  expect verdict(tab) == "2 answers." and not tab.is_visible(fall)
  paint(tab, "Bare floor", [b])
  expect verdict(tab) == "10 tiles have no support." and marked_near(tab, b) == held_by_b()
  tab.click(fall)
  expect saved_draft(tab) == opened_by_hand() and not tab.is_visible(fall)
  expect verdict(tab) == "3 answers." and shown_answer(tab) == "A" and not tab.is_visible(fall)
  expect tab.value("Name") == "A Shared Load" and tab.value("Strikes") == "2"
  expect marked_near(tab, b) == []
  for (at, text) in [
    (b, "A skylight over rubble 1 high, which is too low to hold roof."),
    (pillar_of(charted(2).cave, 'D'), "Roof 1 thick, resting on pillar C."),
  ] {
    point_at_draft(tab, at)
    expect remark(tab) == text
  }

  tab.click("Undo")
  expect verdict(tab) == "10 tiles have no support." and marked_near(tab, b) == held_by_b()
  expect saved_draft(tab) == scribbled(2, [(b, :floor)]) and tab.is_visible(fall)
  tab.click("Undo")
  expect verdict(tab) == "2 answers." and saved_draft(tab) == charted(2)
}

test "a cracked pillar snaps in the fall, and comes back with all fourteen slabs" {
  tab = make_from("A Shared Load")
  (b, c) = (pillar_of(charted(2).cave, 'B'), pillar_of(charted(2).cave, 'C'))
  paint(tab, "Cracked pillar", [c])
  paint(tab, "Bare floor", [b])
  expect verdict(tab) == "10 tiles have no support."
  tab.click(fall)
  fallen = saved_draft(tab) else panic("there's no draft")
  change = collapse.change_between(charted(2).cave, fallen.cave)
  expect change.fallen.size == 14 and change.snapped == [b, c] and fallen.cave.pillars().size == 2
  expect verdict(tab) == "1 answer." and shown_answer(tab) == "A"
  tab.click("Undo")
  expect saved_draft(tab) == scribbled(2, [(c, :cracked_pillar), (b, :floor)])
}

test "painting goes on after a fall, and still makes nothing fall" {
  tab = fall_without(2, 'B')
  b = pillar_of(charted(2).cave, 'B')
  paint(tab, "Bare floor", [b])
  expect verdict(tab) == "1 tile has no support." and tab.is_visible(fall)
  paint(tab, "Pillar", [b])
  expect verdict(tab) == "2 answers." and shown_answer(tab) == "A, B"
}

test "the Undo of a fall keeps a later name and strikes, as that of a stroke does" {
  tab = fall_without(2, 'B')
  tab.type("Name", "Mine")
  tab.type("Strikes", "4")
  tab.click("Undo")
  before = scribbled(2, [(pillar_of(charted(2).cave, 'B'), :floor)])
  expect saved_draft(tab) == draft.Draft.of("Mine", 4, before.cave)
}

test "a fall outlasts a reload, and leaves the attempt alone" {
  set_time_limit(120s)
  tab = open_cave("The Cathedral")
  knock_out(tab, "A")
  open_maker(tab)
  paint(tab, "Bare floor", [pillar_of(charted(12).cave, 'B')])
  expect verdict(tab) == "3 tiles have no support."
  tab.click(fall)
  expect verdict(tab) == "1 answer." and shown_answer(tab) == "A, B, F, D"
  left = saved_draft(tab) else panic("there's no draft")
  cracked = left.cave.spots_where(tile => tile.ground == :cracked_pillar)
  expect left.cave.pillars().size == 9
  expect cracked.map(at => left.cave.letter_of(at)) == ["E", "G", "I"]
  reload(tab)
  expect cave_name(tab) == "The Cathedral" and goals(tab) == ["3/5", "3/3", "3"]
  open_maker(tab)
  expect saved_draft(tab) == left and verdict(tab) == "1 answer."
}

test "a fall that spoils the cave, wakes its roost or lights all its ferns leaves nothing to play" {
  (number, letter, before, after) = each(
    (6, u8('A'), "1 tile has no support.", "It can't be won."),
    (1, 'A', "6 tiles have no support.", "It can't be won."),
    (1, 'B', "12 tiles have no support.", "Every fern is already lit."),
  )
  tab = fall_without(number, letter)
  expect verdict(tab) == after and offers(tab) == [] and not tab.is_visible(fall)
  expect saved_draft(tab) == struck(number, letter)
  tab.click("Undo")
  expect verdict(tab) == before
}

test "a fallen cave is played with its skylights open, and so is its link" {
  set_time_limit(120s)
  tab = fall_without(2, 'B')
  expect verdict(tab) == "3 answers."
  friend = open_as_a_friend(copy_link(tab))
  tab.click("Play it")
  for it in [tab, friend] {
    expect fallen_tiles(it, charted(2).cave) == held_by_b()
    expect goals(it) == ["0/2", "1/1", "2"]
    knock_out(it, "A")
    expect it.is_visible("Daylight!") and goals(it) == ["2/2", "1/1", "1"]
  }
}

test "a tall heap and a lit fern outlast a link, a reload and a Copy" {
  set_time_limit(120s)
  tab = fall_without(3, 'A')
  expect verdict(tab) == "1 answer." and shown_answer(tab) == "A"
  point_at_draft(tab, spot(21, 5))
  expect remark(tab) == "A skylight over a heap 3 high, which is tall enough to hold roof."
  expect is_sunlit(color_of(tab, draft.whole_grid, spot(19, 5)))

  friend = open_as_a_friend(copy_link(tab))
  reload(friend)
  expect goals(friend) == ["1/2", "2/2", "2"]
  knock_out(friend, "A")
  expect friend.is_visible("Daylight!")
  open_maker(friend)
  expect saved_draft(friend) == struck(3, 'A')
}
