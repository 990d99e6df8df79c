import test_tabs { css, wait }
import ./driver { click_at, color_of, goals, is_sunlit, knock_out, open_game }
import ./caves/levels

with test_tabs

test "the first cave is dark, but for its old skylight" {
  tab = open_game()
  cave = levels.load(1).start.cave
  expect is_sunlit(color_of(tab, cave, 6, 2))
  expect not is_sunlit(color_of(tab, cave, 30, 8))
  expect not is_sunlit(color_of(tab, cave, 25, 7))
}

test "a click on the right pillar opens the roof over the ferns" {
  tab = open_game()
  cave = levels.load(1).start.cave
  expect goals(tab) == ["0/2", "1/1", "1"]
  click_at(tab, cave, 28, 8)
  wait(5s)
  expect goals(tab) == ["2/2", "1/1", "0"]
  expect tab.is_visible("Daylight!")
  expect is_sunlit(color_of(tab, cave, 28, 8))
  expect not is_sunlit(color_of(tab, cave, 23, 9))
}

test "a click on a wall or on plain roof costs nothing" {
  tab = open_game()
  cave = levels.load(1).start.cave
  click_at(tab, cave, 4, 12)
  click_at(tab, cave, 26, 8)
  wait(5s)
  expect goals(tab) == ["0/2", "1/1", "1"] and tab.is_disabled("Undo")
}

test "the wrong pillar wakes the bats, and can be taken back" {
  tab = open_game()
  cave = levels.load(1).start.cave
  knock_out(tab, "A")
  expect tab.is_visible("The bats are awake") and goals(tab) == ["0/2", "0/1", "0"]
  expect tab.is_disabled("Knock out pillar B")
  expect is_sunlit(color_of(tab, cave, 23, 7))
  tab.click("Take it back")
  wait(1s)
  expect goals(tab) == ["0/2", "1/1", "1"] and tab.count(css(".ending")) == 0
  expect not is_sunlit(color_of(tab, cave, 23, 7))
}

test "the goals and the ending wait for the roof to land" {
  tab = open_game()
  tab.click("Knock out pillar B")
  wait(500ms)
  expect goals(tab) == ["0/2", "1/1", "0"] and not tab.is_visible("Wave 1")
  wait(500ms)
  expect goals(tab) == ["2/2", "1/1", "0"] and tab.is_visible("Wave 1")
  expect not tab.is_visible("Daylight!")
  wait(1500ms)
  expect tab.is_visible("Daylight!") and not tab.is_visible("Wave 1")
}

test "a collapse that's interrupted doesn't go on" {
  tab = open_game()
  tab.click("Knock out pillar B")
  wait(500ms)
  tab.click(each("Undo", "Restart"))
  wait(5s)
  expect goals(tab) == ["0/2", "1/1", "1"] and tab.texts(css(".report")) == [""]
  expect not is_sunlit(color_of(tab, levels.load(1).start.cave, 28, 8))
}
