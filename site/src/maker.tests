import test_tabs { css, wait }
import ./driver { choose_cave, goals, knock_out, make_from, open_cave, open_maker, paint }
import ./driver { press_each, saved_draft, verdict }
import ./making/sample_drafts { charted, scribbled }
import ./rules/sample_caves { pillar_of }

with test_tabs

test "no key in the maker changes the attempt" {
  tab = open_cave("The Cathedral")
  knock_out(tab, "A")
  open_maker(tab)
  press_each(tab, "z r h")
  tab.click("Back to the game")
  wait(400ms)
  expect goals(tab) == ["3/5", "3/3", "3"] and tab.texts(css(".hint")) == [""]
}

test "finding a wild cave closes the maker, and leaves the draft and its Undo as they were" {
  set_time_limit(120s)
  tab = make_from("First Light")
  b = pillar_of(charted(1).cave, 'B')
  paint(tab, "Bare floor", [b])
  choose_cave(tab, "Find a wild cave")
  wait(3s)
  expect tab.count(css("#draft")) == 0 and tab.is_visible("A wild cave") and goals(tab)[2] == "3"
  open_maker(tab)
  expect saved_draft(tab) == scribbled(1, [(b, :floor)])
  expect verdict(tab) == "12 tiles have no support."
  tab.click("Undo")
  expect verdict(tab) == "1 answer."
}
