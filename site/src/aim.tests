import test_tabs { css, wait }
import ./driver { open_cave, open_game, open_maker, open_page, press_each, remark }
import ./making/code
import ./making/sample_drafts { charted }
import ./rules/sample_caves { spot }

with test_tabs

test "the cave's tile stays picked through a visit to the maker, and the draft's doesn't" {
  tab = open_game()
  tab.press_in(css("#cave"), "down")
  for _ in 0..2 {
    tab.press("c")
    tab.press_in("Make a cave", "enter")
    expect remark(tab) == "Drag to paint, or point at roof to see what holds it up."
    press_each(tab, "down down right right right")
    expect remark(tab) == "Roof 1 thick, resting on pillar B."
    tab.press_in("Back to the game", "enter")
    expect tab.texts(css(".finding")) == ["Roof 1 thick, resting on pillar A."]
  }
}

test "a hint that comes after the maker has opened picks a tile of the cave, and not of the draft" {
  tab = open_game()
  press_each(tab, "h c")
  tab.press_in("Make a cave", "enter")
  wait(200ms)
  expect remark(tab) == "Drag to paint, or point at roof to see what holds it up."
  tab.press_in("Back to the game", "enter")
  expect tab.texts(css(".finding")) == ["Roof 1 thick, resting on pillar B."]
}

test "rock stops the arrows in a charted cave, and they cross it in a made copy" {
  set_time_limit(120s)
  keys = "up up up up left left"
  tab = open_cave("The Cathedral")
  tab.focus(css("canvas"))
  press_each(tab, keys)
  expect tab.texts(css(".finding")) == ["Roof 1 thick. Held by the wall, 1 tile away."]
  open_maker(tab)
  tab.click("Play it")
  press_each(tab, keys)
  expect tab.texts(css(".finding"))
    == ["A skylight over rubble 1 high, which is too low to hold roof."]
}

test "the arrows cross rock to another chamber of a made cave" {
  var draft = charted(1)
  draft.paint(spot(55, 7), :thick)
  tab = open_page("/#{code.write(draft)}")
  tab.focus(css("canvas"))
  for _ in 0..14 { tab.press("right") }
  expect tab.texts(css(".finding")) == ["Roof 3 thick. Held by the wall, 1 tile away."]
}
