import test_tabs { css, wait }
import ./driver { knock_out, open_cave }

with test_tabs

test "following the hints wins the last cave" {
  set_time_limit(120s)
  tab = open_cave("The Cathedral")
  for letter in "ACGE".chars {
    tab.click("Hint")
    wait(200ms)
    expect tab.texts(css(".hint")) == ["Try pillar {letter}."]
    knock_out(tab, "{letter}")
    expect tab.texts(css(".hint")) == [""]
  }

  expect tab.is_visible("Daylight!") and tab.is_disabled("Hint")
  expect not tab.is_visible("Next cave")
}

test "a hint says when the cave can't be won any more" {
  tab = open_cave("A Shared Load")
  knock_out(tab, "D")
  tab.click("Hint")
  wait(200ms)
  expect tab.texts(css(".hint")) == ["There's no way to win from here. Undo a strike."]
  tab.click("Undo")
  expect tab.texts(css(".hint")) == [""]
}

test "a hint that's overtaken by a strike is dropped" {
  tab = open_cave("First Light")
  tab.click("Hint")
  knock_out(tab, "B")
  expect tab.texts(css(".hint")) == [""]
}
