import test_tabs { BrowserTab, css, wait }
import ./driver { goals, make_from, open_game, remark, saved_draft, verdict }
import ./making/samples { scribbled }
import ./rules/samples as halls { spot }

with test_tabs

fn press_each(tab: BrowserTab, keys: Str) {
  for key in keys.words() { tab.press(key.utf8_lossy()) }
}

fn tab_to(tab: BrowserTab, target: Str) {
  for _ in 0..30 {
    if tab.is_focused(target) { return }
    tab.press("tab")
  }

  panic("Tab never reaches {target}")
}

fn choose(tab: BrowserTab, target: Str) {
  tab_to(tab, target)
  tab.press("enter")
}

test "a cave can be made, played and won by keyboard alone" {
  set_time_limit(120s)
  tab = open_game()
  for choice in ["The Prop", "Make a cave"] {
    tab.press("c")
    choose(tab, choice)
  }

  // The first arrow picks pillar A, and the thick slab is above it.
  expect tab.is_focused(css("#draft"))
  press_each(tab, "up up")
  expect remark(tab) == "Roof 3 thick. Held by pillar A, 1 tile away."
  press_each(tab, "tab down down shift+tab enter")
  expect tab.is_checked("Slab 2 thick") and verdict(tab) == "It can't be won."
  press_each(tab, "tab {"down ".repeat(7)} shift+tab space")
  expect tab.is_checked("Old rubble 1 high") and verdict(tab) == "1 answer."
  choose(tab, "Show answer")
  expect tab.texts(css(".answer")) == ["A, B"]
  choose(tab, "Play it")
  expect tab.is_focused(css("#cave"))
  for keys in ["down enter", "right right right enter"] {
    press_each(tab, keys)
    wait(5s)
  }

  expect tab.is_visible("Daylight!")
  tab.press("c")
  expect tab.count(css(".caves button")) == 12 and tab.count(css(".finished")) == 0
  tab.press("escape")
  choose(tab, "Back to the maker")
  expect tab.is_focused(css("#draft"))
  tab.press("z")
  expect saved_draft(tab) == scribbled(3, [(spot(21, 5), :medium)])
}

test "the arrows cross solid rock as the screen shows it, and stop at the edge" {
  (width, height, dug) = each((1280, 800, spot(60, 10)), (360, 640, spot(33, 19)))
  tab = make_from("First Light")
  tab.resize(width, height)
  tab.click("Clear")
  tab.focus(css("#draft"))
  press_each(tab, "{"right ".repeat(17)} enter")
  expect saved_draft(tab)?.cave.spots_where(tile => tile.has_roof()) == [dug]
}

test "Help explains the maker, and lists only the keys that work there" {
  tab = make_from("First Light")
  tab.press("?")
  expect tab.is_visible("Making a cave")
  expect tab.texts(css(".shortcuts dt")) == ["Undo", "Caves", "Sound on or off", "Help"]
}
