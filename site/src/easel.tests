import test_tabs { BrowserTab, TestColor, css, wait }
import ./driver { color_at, draft_pixel, expect_on_screen, has_finished_none, is_on_screen }
import ./driver { make_from, open_game, open_on_touch_screen, paint, point_at_draft, press_each }
import ./driver { remark, saved_draft, store_draft, tap_tile, verdict }
import ./making/draft
import ./making/sample_drafts { charted, opened_by_hand, scribbled }
import ./rules/grid { Spot }
import ./rules/sample_caves { pillar_of, spot }

with test_tabs

fn tab_to(tab: BrowserTab, target: Str) {
  for _ in 0..30 {
    if tab.is_focused(target) { return }
    tab.press("tab")
  }

  panic("Tab never reaches {target}")
}

fn choose(tab: BrowserTab, target: Str) {
  tab_to(tab, target)
  tab.press("enter")
}

test "a cave can be made, played and won by keyboard alone" {
  set_time_limit(120s)
  tab = open_game()
  for choice in ["The Prop", "Make a cave"] {
    tab.press("c")
    choose(tab, choice)
  }

  // The first arrow picks pillar A, and the thick slab is above it.
  expect tab.is_focused(css("#draft"))
  press_each(tab, "up up")
  expect remark(tab) == "Roof 3 thick. Held by pillar A, 1 tile away."
  press_each(tab, "tab down down shift+tab enter")
  expect tab.is_checked("Slab 2 thick") and verdict(tab) == "It can't be won."
  press_each(tab, "tab {"down ".repeat(7)} shift+tab space")
  expect tab.is_checked("Old rubble 1 high") and verdict(tab) == "1 answer."
  choose(tab, "Show answer")
  expect tab.texts(css(".answer")) == ["A, B"]
  choose(tab, "Play it")
  expect tab.is_focused(css("#cave"))
  for keys in ["down enter", "right right right enter"] {
    press_each(tab, keys)
    wait(5s)
  }

  expect tab.is_visible("Daylight!")
  tab.press("c")
  expect has_finished_none(tab)
  tab.press("escape")
  choose(tab, "Back to the maker")
  expect tab.is_focused(css("#draft"))
  tab.press("z")
  expect saved_draft(tab) == scribbled(3, [(spot(21, 5), :medium)])
}

test "the roof is let fall by keyboard alone, and an Enter that's held doesn't go on to paint" {
  set_time_limit(120s)
  tab = open_game()
  for choice in ["A Shared Load", "Make a cave"] {
    tab.press("c")
    choose(tab, choice)
  }

  box = tab.bounding_box(css("canvas"))
  press_each(tab, "left left left down")
  expect remark(tab) == "Roof 1 thick, resting on pillar B."
  press_each(tab, "enter tab")
  expect verdict(tab) == "10 tiles have no support." and tab.is_focused("Let them fall")
  expect tab.bounding_box(css("canvas")) == box
  tab.key_down("enter")
  tab.key_repeat("enter")
  tab.key_up("enter")
  expect saved_draft(tab) == opened_by_hand() and tab.is_focused(css("#draft"))
  expect verdict(tab) == "3 answers." and tab.bounding_box(css("canvas")) == box
  choose(tab, "Show answer")
  expect tab.texts(css(".answer")) == ["A"]

  // Undo can take the button away too.
  tab.press("z")
  tab_to(tab, "Let them fall")
  tab.press("z")
  expect saved_draft(tab) == charted(2) and tab.is_focused(css("#draft"))
}

test "the arrows cross solid rock as the screen shows it, and stop at the edge" {
  (width, height, dug) = each((1280, 800, spot(60, 10)), (360, 640, spot(33, 19)))
  tab = make_from("First Light")
  tab.resize(width, height)
  tab.click("Clear")
  tab.focus(css("#draft"))
  press_each(tab, "{"right ".repeat(17)} enter")
  expect saved_draft(tab)?.cave.spots_where(tile => tile.has_roof()) == [dug]
}

fn drawn_color(tab: BrowserTab, at: Spot) -> TestColor {
  wait(400ms)
  color_at(tab, draft_pixel(tab, at))
}

test "pointing at roof traces its path, and paints nothing once the button is up" {
  tab = make_from("First Light")
  expect drawn_color(tab, spot(32, 8)).b < 150
  paint(tab, "Fern", [spot(5, 17)])
  point_at_draft(tab, spot(32, 8))
  expect remark(tab) == "Roof 1 thick. Held by pillar B, 2 tiles away."
  traced = drawn_color(tab, spot(32, 8))
  expect traced.g > 220 and traced.b > 220 and traced.r < 120
  expect saved_draft(tab) == scribbled(1, [(spot(5, 17), :fern)])
}

test "a drag that's let go off the draft is over when the mouse comes back" {
  tab = make_from("First Light")
  point_at_draft(tab, spot(59, 17))
  tab.pointer_down()
  tab.point_at(css(".remarks"), 20.0, 20.0)
  tab.pointer_up()
  dragged = saved_draft(tab)
  point_at_draft(tab, spot(5, 17))
  expect dragged != charted(1) and saved_draft(tab) == dragged
}

fn has_a_figure(tab: BrowserTab, at: Spot) -> Bool {
  wait(400ms)
  pixel = draft_pixel(tab, at)
  List.filled_by(9, i => F64(i - 4)).any(dy => color_at(tab, pixel.moved(0.0, dy)).b > 100)
}

test "a thickness shows even on a tile that the wall holds" {
  tab = make_from("First Light")
  expect not has_a_figure(tab, spot(4, 6))
  paint(tab, "Slab 3 thick", [spot(4, 6)])
  tab.hover("Clear")
  expect has_a_figure(tab, spot(4, 6))
}

test "random clicking in the maker doesn't break the page" {
  set_time_limit(120s)
  make_from("The Prop").run_random_steps(60)
}

fn make_by_touch(width: Int, height: Int, from: Str = "The Prop") -> BrowserTab {
  tab = open_on_touch_screen(from, width, height)
  tab.tap("Caves")
  tab.tap("Make a cave")
  wait(400ms)
  tab
}

fn touch(tab: BrowserTab, at: Spot, finger: Int = 1) {
  pixel = draft_pixel(tab, at)
  tab.finger_down(css("canvas"), pixel.x, pixel.y, finger: finger)
}

fn slide(tab: BrowserTab, to: Spot, finger: Int = 1) {
  pixel = draft_pixel(tab, to)
  tab.finger_move(css("canvas"), pixel.x, pixel.y, finger: finger)
}

fn expect_maker_in_sight(tab: BrowserTab, width: Int, height: Int) {
  expect_on_screen(tab, ["canvas", ".brushes", ".judgment", ".remarks", ".offers"], width, height)
  expect not tab.overflows_horizontally(css("html"))
}

test "on a phone, a cave is made and won by touch, with the draft, brush and verdict in sight" {
  set_time_limit(120s)
  (width, height) = each((360, 640), (800, 380))
  tab = make_by_touch(width, height)
  tab.tap("Copy the cave in play")
  for (brush, expected, slab) in [
    ("Slab 2 thick", "It can't be won.", "Roof 2 thick."),
    ("Just look", "It can't be won.", "Roof 2 thick."),
    ("Old rubble 1 high", "1 answer.", "Roof 2 thick, over old rubble 1 high."),
  ] {
    tab.tap(brush)
    tap_tile(tab, draft.whole_grid, spot(21, 5))
    expect verdict(tab) == expected and remark(tab) == "{slab} Held by pillar A, 1 tile away."
    expect_maker_in_sight(tab, width, height)
  }

  tab.tap("Show answer")
  expect tab.texts(css(".answer")) == ["A, B"]
  expect_maker_in_sight(tab, width, height)
  tab.tap("Play it")
  for letter in ["A", "B"] {
    tab.tap("Knock out pillar {letter}")
    wait(5s)
  }

  expect tab.is_visible("Daylight!")
  tab.tap("Caves")
  expect has_finished_none(tab)
}

test "on a phone, the roof is let fall by touch, and the draft keeps its place throughout" {
  set_time_limit(120s)
  (width, height) = each((360, 640), (800, 380))
  tab = make_by_touch(width, height, from: "A Shared Load")
  box = tab.bounding_box(css("canvas"))
  expect verdict(tab) == "2 answers." and not tab.is_visible("Let them fall")

  // The offer comes while the finger is still down.
  touch(tab, pillar_of(charted(2).cave, 'B'))
  expect verdict(tab) == "10 tiles have no support." and tab.bounding_box(css("canvas")) == box
  tab.finger_up()
  expect_maker_in_sight(tab, width, height)
  expect is_on_screen(tab, "Let them fall", width, height)
  tab.tap("Let them fall")
  expect saved_draft(tab) == opened_by_hand() and tab.bounding_box(css("canvas")) == box
  expect verdict(tab) == "3 answers." and not tab.is_visible("Let them fall")
  tab.tap("Show answer")
  expect tab.texts(css(".answer")) == ["A"] and tab.bounding_box(css("canvas")) == box
}

test "on a screen that's too low for the maker, a fall doesn't scroll back to the draft" {
  tab = make_by_touch(320, 480, from: "A Shared Load")
  tap_tile(tab, draft.whole_grid, pillar_of(charted(2).cave, 'B'))
  tab.scroll_by(css("html"), 0, 200)
  box = tab.bounding_box(css("canvas"))
  expect box.y < 0.0
  tab.tap("Let them fall")
  expect verdict(tab) == "3 answers." and tab.bounding_box(css("canvas")) == box
}

test "the longest verdict fits beside the offer, and moves neither the draft nor the brushes" {
  set_time_limit(120s)
  (width, height) = each((320, 568), (360, 640), (800, 380), (1280, 800))
  tab = make_by_touch(width, height)
  parts = [css("canvas"), css(".brushes")]
  boxes = parts.map(part => tab.bounding_box(part))
  dug = scribbled(3, List.filled_by(grid.spot_count, at => (at, draft.Brush.floor)))
  store_draft(tab, dug)

  // Eight rows of 25 and seven of 26 are three steps or more from the edge.
  expect verdict(tab) == "382 tiles have no support."
  (words, button) = (tab.bounding_box(css(".verdict")), tab.bounding_box("Let them fall"))
  expect words.x + words.width <= button.x and words.height <= button.height
  expect is_on_screen(tab, "Let them fall", width, height)
  expect parts.map(part => tab.bounding_box(part)) == boxes
}

// The last two screens are too low for the whole maker, so there's something to scroll.
test "a finger's drag paints without scrolling, ignores a second finger, and is one Undo" {
  set_time_limit(120s)
  (width, height, is_lifted) =
    each((360, 640, true), (800, 380, true), (320, 520, false), (844, 340, false))
  tab = make_by_touch(width, height)
  box = tab.bounding_box(css("canvas"))
  touch(tab, spot(59, 17))
  slide(tab, spot(31, 17))
  touch(tab, spot(59, 3), finger: 2)
  slide(tab, spot(55, 3), finger: 2)
  tab.finger_up(finger: 2)
  slide(tab, spot(3, 17))
  if is_lifted { tab.finger_up() } else { tab.cancel_touch() }
  expect saved_draft(tab) == scribbled(3, List.filled_by(29, i => (spot(3 + 2 * i, 17), :floor)))
  expect tab.bounding_box(css("canvas")) == box
  tab.tap("Undo")
  expect saved_draft(tab) == scribbled(3, []) and tab.is_disabled("Undo")
  touch(tab, spot(59, 3))
  expect saved_draft(tab) == scribbled(3, [(spot(59, 3), :floor)])
}
