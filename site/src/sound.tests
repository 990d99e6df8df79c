import test_tabs { wait }
import ./driver { knock_out, open_game }

with test_tabs

// A test can't listen, so it's the tested claims in sound.stet that judge this one.
test "muting silences a crash or a tune that's already on its way, in any tab" {
  (tab, other_tab) = (open_game(), open_game())
  tab.click("Knock out pillar B")
  wait(each(900ms, 2100ms))
  each(tab, other_tab).click("Mute")
  wait(2s)
  expect tab.is_visible("Unmute") and tab.is_visible("Daylight!")

  tab.click("Unmute")
  tab.click("Play it again")
  tab.click("Knock out pillar B")
  wait(3s)
  expect tab.is_visible("Mute") and tab.is_visible("Daylight!")
}

test "muting is remembered, and the game plays on in silence" {
  tab = open_game()
  tab.click("Mute")
  tab.reload()
  knock_out(tab, "B")
  expect tab.is_visible("Daylight!")
  tab.click("Unmute")
  expect tab.is_visible("Mute")
}
