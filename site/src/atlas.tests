import test_tabs { css, wait }
import ./driver { goals, knock_out, open_cave, open_game }

with test_tabs

test "a finished cave is remembered, and play resumes after it" {
  tab = open_game()
  knock_out(tab, "B")
  tab.click("Next cave")
  expect tab.texts(css("aside h2")) == ["A Shared Load"] and tab.is_disabled("Undo")
  tab.reload()
  expect tab.texts(css("aside h2")) == ["A Shared Load"]
  tab.click("Caves")
  expect tab.texts(css(".finished strong")) == ["1. First Light"]
}

test "a lost cave isn't counted as finished" {
  tab = open_game()
  knock_out(tab, "A")
  tab.click("Caves")
  expect tab.count(css(".caves button")) == 12 and tab.count(css(".finished")) == 0
}

test "a cave that's half done, or ran out of strikes, isn't counted as finished" {
  tab = open_cave("Too Much Help")
  knock_out(tab, each("B", "CB"))
  tab.click("Caves")
  expect tab.count(css(".caves button")) == 12 and tab.count(css(".finished")) == 0
}

test "two tabs keep each other's finished caves" {
  (first, second) = (open_game(), open_cave("Hairline"))
  first.click("Knock out pillar B")
  second.click("Knock out pillar A")
  wait(1s)
  first.click("Caves")
  expect first.texts(css(".finished strong")) == ["1. First Light", "7. Hairline"]
}

test "leaving in the middle of a collapse leaves it behind" {
  tab = open_cave("Hairline")
  tab.click("Knock out pillar A")
  wait(1s)
  tab.click("Caves")
  tab.click("The Prop")
  wait(5s)
  expect goals(tab) == ["0/2", "2/2", "2"] and tab.texts(css(".report")) == [""]
}

test "a wild cave can be won by its hints, and finishes no charted cave" {
  set_time_limit(120s)
  tab = open_cave("Find a wild cave")
  expect tab.is_visible("Exploring…") and tab.is_disabled("Knock out pillar B")
  wait(3s)
  expect tab.is_visible("A wild cave") and goals(tab)[2] == "3"
  for _ in 0..3 {
    tab.click("Hint")
    wait(200ms)
    knock_out(tab, tab.texts(css(".hint"))[0].replace("Try pillar ", "").replace(".", ""))
  }

  expect tab.is_visible("Daylight!")
  tab.click("Caves")
  expect tab.count(css(".finished")) == 0
}

test "choosing a charted cave calls off the search for a wild one" {
  tab = open_cave("Find a wild cave")
  tab.click("Caves")
  tab.click("The Prop")
  wait(3s)
  expect tab.texts(css("aside h2")) == ["The Prop"]
}
