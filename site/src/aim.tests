import test_tabs { css, wait }
import ./driver { open_game, press_each, remark }

with test_tabs

test "the cave's tile stays picked through a visit to the maker, and the draft's doesn't" {
  tab = open_game()
  tab.press_in(css("#cave"), "down")
  for _ in 0..2 {
    tab.press("c")
    tab.press_in("Make a cave", "enter")
    expect remark(tab) == "Drag to paint, or point at roof to see what holds it up."
    press_each(tab, "down down right right right")
    expect remark(tab) == "Roof 1 thick, resting on pillar B."
    tab.press_in("Back to the game", "enter")
    expect tab.texts(css(".finding")) == ["Roof 1 thick, resting on pillar A."]
  }
}

test "a hint that comes after the maker has opened picks a tile of the cave, and not of the draft" {
  tab = open_game()
  press_each(tab, "h c")
  tab.press_in("Make a cave", "enter")
  wait(200ms)
  expect remark(tab) == "Drag to paint, or point at roof to see what holds it up."
  tab.press_in("Back to the game", "enter")
  expect tab.texts(css(".finding")) == ["Roof 1 thick, resting on pillar B."]
}
