import test_tabs { css, wait }
import ./driver { cave_name, open_game }

with test_tabs

test "after Enter on Next cave, an arrow surveys that cave with no Tab" {
  tab = open_game()
  tab.focus(css("canvas"))
  for key in ["down", "down", "right", "right", "right", "enter"] { tab.press(key) }
  wait(5s)
  expect tab.is_focused("Next cave")
  tab.press("enter")
  tab.press("down")
  expect cave_name(tab) == "A Shared Load"
  expect tab.texts(css(".finding")) == ["Roof 1 thick, resting on pillar A."]
}

test "after the bats wake, the arrows work as soon as the strike is taken back" {
  tab = open_game()
  tab.focus(css("canvas"))
  for key in ["down", "enter"] { tab.press(key) }
  wait(5s)
  expect tab.is_visible("The bats are awake") and tab.is_focused("Take it back")
  tab.press(each("enter", "z", "r"))
  for key in ["down", "right", "right", "right"] { tab.press(key) }
  expect tab.texts(css(".finding")) == ["Roof 1 thick, resting on pillar B."]
}
