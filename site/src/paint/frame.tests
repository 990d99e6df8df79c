import test_tabs { BrowserTab, TestColor, wait }
import ../caves/levels
import ../driver { color_of, goals, is_sunlit, open_game }

with test_tabs

// The colors of the first cave's old skylight, of its ferns and roost, and of roof that B holds.
fn colors(tab: BrowserTab) -> List<TestColor> {
  cave = levels.load(1).start.cave
  places = [(6, 2), (7, 1), (30, 8), (26, 10), (23, 9), (28, 8), (27, 9), (29, 7), (30, 6)]
  places.map(((column, row)) => color_of(tab, cave, column, row))
}

fn changes_within(tab: BrowserTab, time: Duration) -> Bool {
  before = colors(tab)
  wait(time)
  colors(tab) != before
}

test "with reduced motion, the cave keeps still, and a wave is shown as it ends up" {
  is_reduced = each(true, false)
  tab = open_game()
  tab.set_frame_rate(20)
  tab.set_reduced_motion(is_reduced)
  wait(400ms)
  expect changes_within(tab, 1s) == not is_reduced

  // The wave starts after 800 ms, and its slabs would take 400 ms more to land.
  tab.click("Knock out pillar B")
  wait(900ms)
  expect is_sunlit(color_of(tab, levels.load(1).start.cave, 27, 9)) == is_reduced
  expect changes_within(tab, 400ms) == not is_reduced

  wait(1s)
  expect tab.is_visible("Daylight!") and goals(tab) == ["2/2", "1/1", "0"]
  expect changes_within(tab, 1s) == not is_reduced
}
