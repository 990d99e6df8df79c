import test_tabs { css, wait }
import ./caves/levels
import ./driver { color_of, is_on_screen, knock_out, open_cave, open_game, open_maker, paint }
import ./driver { point_at, verdict }
import ./making/sample_drafts { charted }
import ./rules/sample_caves { pillar_of, spot }

with test_tabs

test "a standing tile names its support, and its path is drawn" {
  tab = open_game()
  cave = levels.load(1).start.cave
  point_at(tab, cave, spot(26, 10))
  wait(400ms)
  expect tab.texts(css(".finding"))
    == ["Roof 1 thick, over a fern. Held by pillar B, 2 tiles away."]
  expect tab.count(css(".profile g")) == 3

  // The only path goes through the tile between them, and not the one beside that.
  expect color_of(tab, cave, spot(27, 9)).g > 200 and color_of(tab, cave, spot(25, 9)).g < 120

  point_at(tab, cave, spot(27, 11))
  expect tab.texts(css(".finding")) == ["Roof 1 thick. Held by the wall, 2 tiles away."]
  point_at(tab, cave, spot(4, 12))
  expect tab.count(css(".finding")) == 0
}

test "a pillar forecasts the tiles that then fall" {
  tab = open_game()
  cave = levels.load(1).start.cave
  unmarked = color_of(tab, cave, spot(27, 9))
  tab.hover("Knock out pillar B")
  wait(400ms)
  expect tab.texts(css(".forecast")) == ["Knock it out now, and 12 tiles fall."]
  expect color_of(tab, cave, spot(27, 9)).r > unmarked.r + 30
  knock_out(tab, "B")
  expect tab.texts(css(".report")) == ["Pillar B is out. 12 tiles fell."]
  point_at(tab, cave, spot(27, 9))
  expect tab.texts(css(".finding"))
    == ["A skylight over rubble 1 high, which is too low to hold roof."]
}

test "the side view draws each slab on the path as thick as it is" {
  tab = open_cave("The Long Gallery")
  point_at(tab, levels.load(10).start.cave, spot(20, 6))
  expect tab.texts(css(".finding")) == ["Roof 3 thick. Held by pillar A, 1 tile away."]
  expect tab.attribute(css(".profile g:nth-of-type(1) rect"), "height") == "36"
  expect tab.attribute(css(".profile g:nth-of-type(2) rect"), "height") == "12"
}

test "the side view draws old rubble as high as it is" {
  tab = open_cave("The Long Gallery")
  point_at(tab, levels.load(10).start.cave, spot(21, 11))
  expect tab.has_text(css(".finding"), "Roof 1 thick, over old rubble 2 high.")

  // The floor is at 78, and each unit of rock is 12.
  outline = tab.attribute(css(".profile g:nth-of-type(1) path"), "d") else ""
  expect outline.contains("L 22 54 H 60")
}

test "nothing is surveyed until the roof has landed" {
  tab = open_cave("The Prop")
  tab.click("Knock out pillar A")
  point_at(tab, levels.load(3).start.cave, spot(21, 5))
  expect tab.count(css(".finding")) == 0
  wait(5s)
  expect tab.has_text(css(".finding"), "A skylight over a heap 3 high")
}

test "on a laptop, a pillar's forecast is on the screen" {
  tab = open_cave("The Cathedral")
  tab.resize(1280, 590)
  point_at(tab, levels.load(12).start.cave, spot(19, 5))
  expect tab.has_text(css(".forecast"), "That snaps F")
  expect is_on_screen(tab, css(".forecast"), 1280, 590)
}

test "a forecast names each of two or three pillars that would snap" {
  set_time_limit(120s)
  tab = open_cave("The Cathedral")
  (c, g) = (pillar_of(charted(12).cave, 'C'), pillar_of(charted(12).cave, 'G'))
  point_at(tab, charted(12).cave, c)
  expect tab.texts(css(".forecast"))
    == ["Knock it out now, and 14 tiles fall. That snaps F and J, so more may follow."]
  open_maker(tab)
  paint(tab, "Cracked pillar", [c])

  // A separate model of the rules finds AGE, ABGE, AGBE, AGDE, AGIE, AIGE and BAGE.
  expect verdict(tab) == "7 answers."
  tab.click("Play it")
  point_at(tab, charted(12).cave, g)
  expect tab.texts(css(".forecast"))
    == ["Knock it out now, and 8 tiles fall. That snaps C and H and J, so more may follow."]
}
