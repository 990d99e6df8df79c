import test_tabs { css, wait }
import ./caves/levels
import ./driver { cave_name, click_at, color_of, copy_link, goals, is_sunlit, knock_out }
import ./driver { open_as_a_friend, open_cave, open_game, open_maker, point_at, press_each }
import ./driver { verdict }
import ./making/draft
import ./rules/sample_caves { pillar_of, spot }

with test_tabs

test "README.md's first cave, and the cave that it then makes and shares, go as it says" {
  set_time_limit(120s)
  tab = open_game()
  cave = levels.load(1).start.cave
  point_at(tab, cave, cave.roosts()[0])
  expect tab.is_visible("Roof 1 thick, over a roost. Held by pillar A, 2 tiles away.")
  point_at(tab, cave, pillar_of(cave, 'B'))
  expect tab.is_visible("Knock it out now, and 12 tiles fall.")
  click_at(tab, cave, pillar_of(cave, 'B'))
  wait(5s)
  expect tab.is_visible("Daylight!")
  tab.click("Next cave")
  expect cave_name(tab) == "A Shared Load"

  open_maker(tab)
  expect verdict(tab) == "2 answers." and tab.is_checked("Bare floor")
  click_at(tab, draft.whole_grid, pillar_of(levels.load(2).start.cave, 'B'))
  expect verdict(tab) == "10 tiles have no support."
  tab.click("Let them fall")
  expect verdict(tab) == "3 answers."
  friend = open_as_a_friend(copy_link(tab))
  knock_out(friend, "A")
  expect friend.is_visible("Daylight!")
}

test "the first cave is dark, but for its old skylight" {
  tab = open_game()
  cave = levels.load(1).start.cave
  expect is_sunlit(color_of(tab, cave, spot(6, 2)))
  expect not is_sunlit(color_of(tab, cave, spot(30, 8)))
  expect not is_sunlit(color_of(tab, cave, spot(25, 7)))
}

test "a click on the right pillar opens the roof over the ferns" {
  tab = open_game()
  cave = levels.load(1).start.cave
  expect goals(tab) == ["0/2", "1/1", "1"]
  click_at(tab, cave, spot(28, 8))
  wait(5s)
  expect goals(tab) == ["2/2", "1/1", "0"]
  expect tab.is_visible("Daylight!")
  expect is_sunlit(color_of(tab, cave, spot(28, 8)))
  expect not is_sunlit(color_of(tab, cave, spot(23, 9)))
}

test "a click on a wall or on plain roof costs nothing" {
  tab = open_game()
  cave = levels.load(1).start.cave
  click_at(tab, cave, spot(4, 12))
  click_at(tab, cave, spot(26, 8))
  wait(5s)
  expect goals(tab) == ["0/2", "1/1", "1"] and tab.is_disabled("Undo")
}

test "the wrong pillar wakes the bats, and can be taken back" {
  tab = open_game()
  cave = levels.load(1).start.cave
  knock_out(tab, "A")
  expect tab.is_visible("The bats are awake") and goals(tab) == ["0/2", "0/1", "0"]
  expect tab.is_disabled("Knock out pillar B")
  expect is_sunlit(color_of(tab, cave, spot(23, 7)))
  tab.click("Take it back")
  wait(1s)
  expect goals(tab) == ["0/2", "1/1", "1"] and tab.count(css(".ending")) == 0
  expect not is_sunlit(color_of(tab, cave, spot(23, 7)))
}

test "the goals and the ending wait for the roof to land" {
  tab = open_game()
  tab.click("Knock out pillar B")
  wait(500ms)
  expect goals(tab) == ["0/2", "1/1", "0"] and not tab.is_visible("Wave 1")
  wait(500ms)
  expect goals(tab) == ["2/2", "1/1", "0"] and tab.is_visible("Wave 1")
  expect not tab.is_visible("Daylight!")
  wait(1500ms)
  expect tab.is_visible("Daylight!") and not tab.is_visible("Wave 1")
}

test "a collapse that's interrupted doesn't go on" {
  tab = open_game()
  tab.click("Knock out pillar B")
  wait(500ms)
  tab.click(each("Undo", "Restart"))
  wait(5s)
  expect goals(tab) == ["0/2", "1/1", "1"] and tab.texts(css(".report")) == [""]
  expect not is_sunlit(color_of(tab, levels.load(1).start.cave, spot(28, 8)))
}

test "a heap holds the roost's roof, but only if it falls first" {
  tab = open_cave("The Prop")
  knock_out(tab, "B")
  expect tab.is_visible("The bats are awake")
  tab.click("Start over")
  knock_out(tab, "A")
  expect tab.texts(css(".report")) == ["Pillar A is out. 5 tiles fell, making 1 tall heap."]
  expect goals(tab) == ["1/2", "2/2", "1"]
  knock_out(tab, "B")
  expect tab.is_visible("Daylight!")
  point_at(tab, levels.load(3).start.cave, spot(25, 5))
  expect tab.texts(css(".finding"))
    == ["Roof 1 thick, over a roost. Held by a tall heap, 2 tiles away."]
}

test "cracked pillars carry one strike through three waves" {
  tab = open_cave("Hairline")
  tab.hover("Knock out pillar A")
  expect tab.texts(css(".forecast"))
    == ["Knock it out now, and 14 tiles fall. That snaps B, so more may follow."]
  knock_out(tab, "A")
  expect tab.texts(css(".report")) == ["Pillar A is out. 36 tiles fell in 3 waves."]
  expect tab.count(css(".pillars .gone")) == 3
}

test "a second strike is ignored while the roof is falling" {
  tab = open_cave("The Prop")
  cave = levels.load(3).start.cave
  click_at(tab, cave, spot(20, 6))
  click_at(tab, cave, spot(26, 6))
  wait(5s)
  expect goals(tab) == ["1/2", "2/2", "1"]
}

test "the first cave can be won from the keyboard" {
  tab = open_game()
  tab.focus(css("canvas"))
  tab.press("down")
  expect tab.texts(css(".finding")) == ["Roof 1 thick, resting on pillar A."]
  press_each(tab, "down right right right enter")
  wait(5s)
  expect tab.is_visible("Daylight!") and tab.is_focused("Next cave")
  tab.press("z")
  expect goals(tab) == ["0/2", "1/1", "1"]
}

test "the largest cave fits a phone, where it's turned upright and can still be played" {
  tab = open_cave("The Cathedral")
  tab.resize(360, 740)
  wait(400ms)
  expect not tab.overflows_horizontally(css("html"))
  box = tab.bounding_box(css("canvas"))
  expect box.height > box.width and box.y + box.height <= 740.0
  cave = levels.load(12).start.cave
  click_at(tab, cave, pillar_of(cave, 'A'))
  wait(5s)
  expect tab.texts(css(".report"))[0].starts_with("Pillar A is out")
}

test "the arrows follow the screen when the cave is turned upright" {
  tab = open_game()
  tab.resize(360, 740)
  wait(400ms)
  tab.focus(css("canvas"))

  // The first press picks pillar A. B is then one row to the right, and three tiles down.
  press_each(tab, "down right down down down")
  expect tab.texts(css(".finding")) == ["Roof 1 thick, resting on pillar B."]
}

test "running out of strikes ends the attempt, and Undo goes back one strike at a time" {
  tab = open_cave("Too Much Help")
  knock_out(tab, "CB")
  expect tab.is_visible("No strikes left")
  for strikes_left in ["1", "2"] {
    tab.click("Undo")
    expect goals(tab)[2] == strikes_left
  }

  expect tab.is_disabled("Undo") and tab.count(css(".pillars .gone")) == 0
}

test "random clicking doesn't break the page" {
  set_time_limit(120s)
  open_cave("Between Waves").run_random_steps(60)
}
