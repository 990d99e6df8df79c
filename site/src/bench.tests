import test_tabs { BrowserTab, css, open_tab, wait }
import ./driver { cave_name, goals, knock_out, make_from, open_cave, open_game, open_maker, paint }
import ./driver { reload, remark, saved_draft, shown_answer, verdict }
import ./layout
import ./making/samples { charted, crowded, pillar }
import ./rules/grid { Spot }
import ./rules/samples as halls { spot }
import ./rules/cave
import ./rules/collapse

with test_tabs

fn offers(tab: BrowserTab) -> List<Text> { tab.texts(css(".offers button:enabled")) }

test "the verdict follows each change to First Light, and each Undo" {
  tab = open_game()
  open_maker(tab)
  first = charted(1)
  expect tab.value("Name") == "First Light" and tab.value("Strikes") == "1"
  expect verdict(tab) == "1 answer." and shown_answer(tab) == "B"
  expect offers(tab) == ["Show answer", "Play it", "Copy link"]
  paint(tab, "Cracked pillar", [pillar(first, 'A')])
  expect verdict(tab) == "It can't be won." and offers(tab) == []
  tab.click("Undo")
  paint(tab, "Bare floor", first.cave.roosts())
  expect verdict(tab) == "It needs a fern and a roost." and offers(tab) == []
  tab.click("Undo")
  expect verdict(tab) == "1 answer." and tab.count(css(".answer")) == 0
  tab.click("Clear")
  expect verdict(tab) == "It needs a fern and a roost."
  tab.click("Undo")
  expect verdict(tab) == "1 answer." and saved_draft(tab) == first
}

// The tiles near this one that are outlined in red.
fn marked_near(tab: BrowserTab, middle: Spot) -> List<Spot> {
  tab.point_at(css("canvas"), 1.0, 1.0)
  wait(400ms)
  box = tab.bounding_box(css("canvas"))
  fitted = layout.fit(draft.whole_grid, box.width, box.height)
  draft.whole_grid.spots_where(tile => tile.has_roof()).filter(it => {
    if grid.distance(it, middle) > 3 { return false }
    pixel = fitted.pixel_of(it)
    color = tab.color_at(css("canvas"), pixel.x, pixel.y + 0.48 * fitted.scale)
    color.r > 220 and color.g < 120
  })
}

test "roof that loses its pillar is marked but stands, and outlasts a reload beside the attempt" {
  set_time_limit(120s)
  tab = open_cave("The Cathedral")
  knock_out(tab, "A")
  open_maker(tab)
  var expected = charted(12)
  (a, h) = (pillar(expected, 'A'), pillar(expected, 'H'))
  expect tab.value("Strikes") == "4" and verdict(tab) == "1 answer."
  expect shown_answer(tab) == "A, C, G, E"
  paint(tab, "Pillar", [spot(24, 6)])
  expect tab.is_visible("A cave can have ten pillars at most.") and tab.is_visible("A, C, G, E")
  paint(tab, "Pillar", [h])
  expect verdict(tab) == "4 answers." and shown_answer(tab) == "A, C, E, G"
  expect marked_near(tab, a) == []
  paint(tab, "Bare floor", [a])
  expect verdict(tab) == "6 tiles have no support." and offers(tab) == []

  expected.paint(h, :pillar)
  expected.paint(a, :floor)
  expect marked_near(tab, a) == collapse.loose_spots(expected.cave)
  for (at, text) in [
    (spot(22, 6), "Roof 1 thick, over a fern. It has no path to a support."),
    (spot(34, 6), "Roof 1 thick, resting on pillar A."),
    (spot(18, 10), "Roof 1 thick, resting on cracked pillar E."),
    (spot(25, 13), "Roof 1 thick, resting on cracked pillar I."),
    (spot(36, 6), "Roof 1 thick. Held by pillar A, 1 tile away."),
    (spot(50, 18), "Solid rock."),
  ] {
    driver.point_at_draft(tab, at)
    expect remark(tab) == text
  }

  reload(tab)
  expect cave_name(tab) == "The Cathedral" and goals(tab) == ["3/5", "3/3", "3"]
  open_maker(tab)
  expect saved_draft(tab) == expected and verdict(tab) == "6 tiles have no support."
}

test "an answer shows until the next change, even one of the name or from another tab" {
  tab = make_from("A Shared Load")
  expect verdict(tab) == "2 answers." and shown_answer(tab) == "A, B"
  tab.type("Name", "Mine")
  expect tab.texts(css(".judgment p")) == ["2 answers."] and shown_answer(tab) == "A, B"
  make_from("First Light").type("Strikes", "3")
  expect verdict(tab) == "10 answers." and tab.count(css(".answer")) == 0
}

test "the maker says when it's searching, and no count shows beside the wrong strikes" {
  set_time_limit(120s)
  tab = make_from("First Light")
  tab.type("Strikes", "4")
  paint(tab, "Pillar", [spot(4, 2)])
  paint(tab, "Pillar", [spot(3, 3), spot(15, 3)])
  expect saved_draft(tab) == crowded()
  expect tab.texts(css(".verdict")) == ["Searching for answers…"] and offers(tab) == []
  expect verdict(tab) == "401 answers." and shown_answer(tab) == "J"

  // The search for three strikes is waiting, running or over when the next change comes.
  tab.type("Strikes", "3")
  wait(each(0ms, 105ms, 200ms))
  tab.type("Strikes", "1")
  always(
    () => tab.texts(css(".verdict"))[0] is "Searching for answers…" | "1 answer.",
    () => wait(1s),
  )
  expect verdict(tab) == "1 answer."
}

test "a made cave is played and won, and finishes no charted cave" {
  set_time_limit(120s)
  tab = make_from("The Prop")
  paint(tab, "Slab 2 thick", [spot(21, 5)])
  expect verdict(tab) == "It can't be won."
  paint(tab, "Old rubble 1 high", [spot(21, 5)])
  expect verdict(tab) == "1 answer." and shown_answer(tab) == "A, B"
  tab.type("Name", " ")
  tab.click("Play it")
  expect cave_name(tab) == "A nameless cave" and tab.is_visible("Your own cave")
  tab.hover("Knock out pillar A")
  expect tab.texts(css(".forecast")) == ["Knock it out now, and 5 tiles fall."]
  knock_out(tab, "B")
  tab.click("Take it back")
  knock_out(tab, "AB")
  expect tab.is_visible("Daylight!")
  tab.click("Caves")
  expect tab.count(css(".caves button")) == 12 and tab.count(css(".finished")) == 0
}

test "later painting changes no attempt, and a link changes no draft" {
  set_time_limit(120s)
  tab = make_from("The Prop")
  expect verdict(tab) == "1 answer."
  tab.click("Play it")
  knock_out(tab, "A")
  tab.click("Back to the maker")
  tab.click("Clear")
  reload(tab)
  expect tab.texts(css(".pillars .gone")) == ["A"] and goals(tab) == ["1/2", "2/2", "1"]
  knock_out(tab, "B")
  expect tab.is_visible("Daylight!")

  tab.click("Back to the maker")
  tab.visit("/#{code.write(charted(2))}")
  wait(400ms)
  expect cave_name(tab) == "A Shared Load" and not tab.is_visible("Back to the maker")
  open_maker(tab)
  expect saved_draft(tab)?.cave == cave.Cave.solid_rock() and tab.value("Name") == "The Prop"
}

test "a copied link opens just that cave in another browser, even if nothing can be saved" {
  set_time_limit(120s)
  name = "Pele & <b>Hiʻiaka</b> #1"
  tab = open_cave("A Shared Load")
  tab.set_storage_full(each(false, true))
  open_maker(tab)
  expect verdict(tab) == "2 answers." and shown_answer(tab) == "A, B"
  tab.type("Strikes", "3")
  tab.type("Name", name)
  expect verdict(tab) == "10 answers."
  tab.click("Copy link")
  wait(100ms)
  expect tab.is_visible("Link copied.")
  address = tab.copied() else panic("nothing was copied")
  tab.click("Clear")
  expect address.size < 2000

  friend = open_tab("/#{address.cut('#').1 else ""}", browser: "friend")
  friend.set_frame_rate(5)
  expect cave_name(friend) == name and goals(friend) == ["0/2", "1/1", "3"]
  open_maker(friend)
  expect saved_draft(friend) == draft.Draft.of(name, 3, charted(2).cave)
}
