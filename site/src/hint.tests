import test_tabs { BrowserTab, css, wait }
import ./driver { is_on_screen, knock_out, open_cave, open_on_touch_screen }

with test_tabs

test "following the hints wins the last cave" {
  set_time_limit(120s)
  tab = open_cave("The Cathedral")
  for letter in "ACGE".chars {
    tab.click("Hint")
    wait(200ms)
    expect tab.texts(css(".hint")) == ["Try pillar {letter}."]
    knock_out(tab, "{letter}")
    expect tab.texts(css(".hint")) == [""]
  }

  expect tab.is_visible("Daylight!") and tab.is_disabled("Hint")
  expect not tab.is_visible("Next cave")
}

test "a hint says when the cave can't be won any more" {
  tab = open_cave("A Shared Load")
  knock_out(tab, "D")
  tab.click("Hint")
  wait(200ms)
  expect tab.texts(css(".hint")) == ["There's no way to win from here. Undo a strike."]
  tab.click("Undo")
  expect tab.texts(css(".hint")) == [""]
}

test "a hint that's overtaken by a strike is dropped" {
  tab = open_cave("First Light")
  tab.click("Hint")
  knock_out(tab, "B")
  expect tab.texts(css(".hint")) == [""]

  // It doesn't come back, half finished, with the position that it was for.
  tab.click("Undo")
  wait(1s)
  expect tab.texts(css(".hint")) == [""]
}

// Presses H, and gives the hint that shows at once and the one that shows after the search.
fn press_for_hint(tab: BrowserTab) -> List<Text> {
  tab.press("h")
  at_once = tab.texts(css(".hint"))
  wait(200ms)
  at_once + tab.texts(css(".hint"))
}

test "the H key gives no hint until the roof has settled" {
  tab = open_cave("The Prop")
  tab.click("Knock out pillar A")
  expect tab.is_disabled("Hint") and press_for_hint(tab) == ["", ""]
  wait(5s)
  expect press_for_hint(tab) == ["Sounding the roof…", "Try pillar B."]
}

test "an earlier hint stays hidden while the same strike plays out again" {
  tab = open_cave("The Prop")
  knock_out(tab, "A")
  expect press_for_hint(tab)[1] == "Try pillar B."
  tab.click("Undo")
  tab.click("Knock out pillar A")
  wait(500ms)
  expect tab.texts(css(".hint")) == [""]
}

test "the H key gives no hint once the attempt is over" {
  (cave, letters, ending) = each(
    ("First Light", "B", "Daylight!"),
    ("First Light", "A", "The bats are awake"),
    ("Too Much Help", "CB", "No strikes left"),
  )
  tab = open_cave(cave)
  knock_out(tab, letters)
  expect tab.is_visible(ending) and press_for_hint(tab) == ["", ""]
  tab.press("r")
  expect press_for_hint(tab) == ["Sounding the roof…", "Try pillar B."]
}

test "the H key gives no hint for a cave that's being left for a wild one" {
  tab = open_cave("Find a wild cave")
  tab.press("h")
  expect tab.is_visible("Exploring…") and tab.texts(css(".hint")) == [""]
}

test "a hint points at the pillar that it names" {
  tab = open_cave("First Light")
  expect press_for_hint(tab)[1] == "Try pillar B."
  expect tab.texts(css(".finding")) == ["Roof 1 thick, resting on pillar B."]
}

test "on a phone, the hint that there's no way to win is on the screen" {
  tab = open_on_touch_screen("A Shared Load", 390, 664)
  knock_out(tab, "D")
  tab.tap("Hint")
  wait(200ms)
  expect tab.texts(css(".hint")) == ["There's no way to win from here. Undo a strike."]
  expect is_on_screen(tab, css(".hint"), 390, 664)
}

test "a hint is on the screen, whatever its size and however far the page has scrolled" {
  set_time_limit(120s)
  tab = open_cave("Between Waves")
  tab.set_frame_rate(1)
  for (width, height) in [
    (320, 568), (390, 664), (667, 300), (844, 340), (1280, 590), (1280, 800),
  ] {
    tab.resize(width, height)
    for control in ["Hint", "Knock out pillar A"] {
      tab.press_in(control, "h")
      wait(200ms)
      expect tab.texts(css(".hint")) == ["Try pillar D."]
      expect is_on_screen(tab, css(".hint"), width, height)
    }
  }
}
