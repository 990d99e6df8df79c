import test_tabs { BrowserTab, TestColor, css, wait }
import ./driver { cave_name, choose_cave, follow_hint, goals, has_finished_none, knock_out }
import ./driver { open_cave, open_game, point_away, reload }

with test_tabs

test "a finished cave is remembered, and play resumes after it" {
  tab = open_game()
  knock_out(tab, "B")
  tab.click("Next cave")
  expect tab.texts(css("aside h2")) == ["A Shared Load"] and tab.is_disabled("Undo")
  tab.reload()
  expect tab.texts(css("aside h2")) == ["A Shared Load"]
  tab.click("Caves")
  expect tab.texts(css(".finished strong")) == ["1. First Light"]
}

test "a lost cave isn't counted as finished" {
  tab = open_game()
  knock_out(tab, "A")
  tab.click("Caves")
  expect has_finished_none(tab)
}

test "a cave that's half done, or ran out of strikes, isn't counted as finished" {
  tab = open_cave("Too Much Help")
  knock_out(tab, each("B", "CB"))
  tab.click("Caves")
  expect has_finished_none(tab)
}

test "two tabs keep each other's finished caves" {
  (first, second) = (open_game(), open_cave("Hairline"))
  first.click("Knock out pillar B")
  second.click("Knock out pillar A")
  wait(1s)
  first.click("Caves")
  expect first.texts(css(".finished strong")) == ["1. First Light", "7. Hairline"]
}

test "leaving in the middle of a collapse leaves it behind" {
  tab = open_cave("Hairline")
  tab.click("Knock out pillar A")
  wait(1s)
  choose_cave(tab, "The Prop")
  wait(5s)
  expect goals(tab) == ["0/2", "2/2", "2"] and tab.texts(css(".report")) == [""]
}

test "a wild cave can be won by its hints, and finishes no charted cave" {
  set_time_limit(120s)
  tab = open_cave("Find a wild cave")
  expect tab.is_visible("Exploring…") and tab.is_disabled("Knock out pillar B")
  wait(3s)
  expect tab.is_visible("A wild cave") and goals(tab)[2] == "3"
  for _ in 0..3 { follow_hint(tab) }
  expect tab.is_visible("Daylight!")
  tab.click("Caves")
  expect tab.count(css(".finished")) == 0
  reload(tab)
  expect cave_name(tab) == "First Light" and wild_offers(tab).size == 1
}

test "choosing a charted cave calls off the search for a wild one" {
  tab = open_cave("Find a wild cave")
  choose_cave(tab, "The Prop")
  wait(3s)
  expect tab.texts(css("aside h2")) == ["The Prop"]
}

fn wild_offers(tab: BrowserTab) -> List<Text> {
  tab.click("Caves")
  names = tab.texts(css(".atlas .wild"))
  tab.click("Close")
  names
}

fn find_wild_cave(tab: BrowserTab) -> Text {
  choose_cave(tab, "Find a wild cave")
  wait(3s)
  cave_name(tab)
}

// Colors from all over the canvas, with nothing surveyed. They keep still with reduced motion.
fn picture(tab: BrowserTab) -> List<TestColor> {
  point_away(tab)
  wait(400ms)
  List.filled_by(
    150,
    i => tab.color_at(css("canvas"), F64(200 + 40 * (i % 15)), F64(190 + 40 * (i / 15))),
  )
}

test "a wild cave comes back after a reload, and Caves offers it afresh once it's been left" {
  set_time_limit(120s)
  tab = open_game()
  tab.set_reduced_motion(true)
  name = find_wild_cave(tab)
  at_start = (goals(tab), picture(tab))
  follow_hint(tab)
  as_left = (goals(tab), picture(tab))
  expect as_left.1 != at_start.1
  reload(tab)
  expect cave_name(tab) == name and goals(tab)[2] == "2" and (goals(tab), picture(tab)) == as_left

  tab.click("Caves")
  expect tab.texts(css(".atlas [aria-current=true]")) == [name]
  tab.click("First Light")
  reload(tab)
  expect cave_name(tab) == "First Light"
  choose_cave(tab, name)
  expect cave_name(tab) == name and goals(tab)[2] == "3" and (goals(tab), picture(tab)) == at_start
}

test "Caves offers only the wild cave that was found last, in any tab" {
  set_time_limit(120s)
  (first, second) = (open_game(), open_game())
  expect wild_offers(first) == []
  older = find_wild_cave(first)
  expect wild_offers(second) == [older]
  newer = find_wild_cave(second)
  expect newer != older

  // Playing on in the older one doesn't make it the latest.
  follow_hint(first)
  expect cave_name(first) == older and wild_offers(first) == [newer]
  reload(second)
  expect cave_name(second) == older and wild_offers(second) == [newer]
}

test "a wild cave is offered even if it couldn't be saved" {
  tab = open_game()
  tab.set_storage_full(true)
  name = find_wild_cave(tab)
  expect wild_offers(tab) == [name]
}

test "a damaged wild cave isn't offered" {
  set_time_limit(120s)
  tab = open_game()
  tab.store(:local, "skylights-wild", "1")
  expect wild_offers(tab) == ["The Lost Throat"]

  // The seed 2 gives no cave.
  for text in ["2", "-1", "1e99", "[1", ""] {
    tab.store(:local, "skylights-wild", text)
    expect wild_offers(tab) == []
  }
}
