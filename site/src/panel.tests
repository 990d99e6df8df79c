import test_tabs { BrowserTab, css, wait }
import ./attempt { Attempt, Origin }
import ./caves/levels
import ./driver { expect_on_screen, is_on_screen, open_cave, open_on_touch_screen, point_at }
import ./driver { point_away, store_attempt, tap_tile }
import ./making/code
import ./making/sample_drafts { charted }
import ./rules/cave { Cave }
import ./rules/grid
import ./rules/sample_caves { pillar_of, spot }

with test_tabs

test "on a phone, a tap on a lettered button knocks out that pillar" {
  tab = open_on_touch_screen("The Cathedral", 360, 640)
  tab.finger_down("Knock out cracked pillar J", 20.0, 10.0)
  wait(100ms)
  tab.finger_up()
  expect tab.texts(css(".pillars .gone")) == ["J"]
}

// How far each control is below the goals, which doesn't depend on how far the page has scrolled.
fn control_offsets(tab: BrowserTab) -> List<F64> {
  top = tab.bounding_box(css(".goals")).y
  tab.bounding_boxes(css("canvas, aside button")).map(box => (box.y - top).round())
}

test "no control moves when a pillar is surveyed" {
  set_time_limit(120s)
  tab = open_cave("The Cathedral")
  tab.set_frame_rate(1)
  for (width, height) in [(320, 568), (360, 640), (430, 740), (768, 1024), (1280, 800)] {
    tab.resize(width, height)
    point_away(tab)
    expect tab.count(css(".finding")) == 0
    at_rest = control_offsets(tab)
    for letter in "ABCDEFGHIJ".chars {
      tab.focus(css(".pillars button", text: "{letter}"))
      expect tab.count(css(".forecast")) == 1 and control_offsets(tab) == at_rest
    }
  }
}

// A survey goes when the mouse leaves its tile, so it can't be scrolled to.
test "a mouse can read every pillar's survey without scrolling" {
  set_time_limit(120s)
  chosen = levels.load(each(8, 12))
  cave = chosen.start.cave
  tab = open_cave(chosen.name)
  tab.set_frame_rate(1)
  for (width, height) in [(1280, 672), (1366, 640), (1280, 590), (1280, 576), (900, 400)] {
    tab.resize(width, height)
    for pillar in cave.pillars() {
      point_at(tab, cave, pillar)
      expect_on_screen(tab, [".profile", ".finding", ".forecast"], width, height)
    }
  }
}

test "on a short phone, the cave is in sight with a forecast, and then with the report" {
  (width, height) = each((360, 640), (390, 664), (800, 380))
  tab = open_on_touch_screen("The Cathedral", width, height)
  cave = levels.load(12).start.cave
  tap_tile(tab, cave, pillar_of(cave, 'A'))
  wait(400ms)
  expect tab.texts(css(".forecast"))
    == ["Knock it out now, and 6 tiles fall. That snaps F, so more may follow."]
  expect is_on_screen(tab, css("canvas"), width, height)
  expect is_on_screen(tab, css(".forecast"), width, height)
  tap_tile(tab, cave, pillar_of(cave, 'A'))
  wait(5s)
  expect tab.texts(css(".report")) == ["Pillar A is out. 28 tiles fell in 3 waves."]
  expect is_on_screen(tab, css("canvas"), width, height)
  expect is_on_screen(tab, css(".report"), width, height)
}

// Checks that what a player goes by is all in the window, and that the survey's box cuts off none.
fn expect_survey_in_sight(tab: BrowserTab, width: Int, height: Int) {
  expect_on_screen(tab, ["aside h2", ".goals", "canvas", ".inspector", ".report"], width, height)
  frame = tab.bounding_box(css(".inspector"))
  for box in tab.bounding_boxes(css(".inspector > *")) {
    expect frame.y <= box.y and box.y + box.height <= frame.y + frame.height
  }
}

fn survey_each_pillar(tab: BrowserTab, cave: Cave, width: Int, height: Int) {
  for pillar in cave.pillars() {
    tap_tile(tab, cave, pillar)
    expect tab.count(css(".finding")) == 1
    expect_survey_in_sight(tab, width, height)
  }
}

// These strikes have the longest reports, and this wild cave has a forecast that snaps three.
test "on a phone, the cave, any survey and the last report are in sight together" {
  set_time_limit(120s)
  (origin, letters) = each((Origin.charted(10), "AB"), (:charted(12), "ABE"), (:wild(12), "DF"))
  (width, height) = each((360, 640), (390, 664), (375, 667), (430, 740), (800, 380), (844, 340))
  fresh = Attempt.begin(origin) else panic("no cave")
  cave = fresh.game.cave
  tab = open_on_touch_screen("First Light", width, height)
  tab.set_frame_rate(1)
  store_attempt(tab, fresh.kept())
  tab.reload()
  expect_survey_in_sight(tab, width, height)
  survey_each_pillar(tab, cave, width, height)
  for letter in letters.bytes {
    for _ in 0..2 { tap_tile(tab, cave, pillar_of(cave, letter)) }
    wait(5s)
    expect tab.has_text(css(".report"), "Pillar {Char(letter)} is out.")
    expect_survey_in_sight(tab, width, height)
  }

  survey_each_pillar(tab, cave, width, height)
}

test "on a short phone, the room for the survey isn't taken from the cave" {
  (width, height, least) =
    each((360, 640, (360.0, 384.0)), (390, 664, (390.0, 384.0)), (800, 380, (480.0, 315.8)))
  box = open_on_touch_screen("The Cathedral", width, height).bounding_box(css("canvas"))
  expect box.width >= least.0 and box.height >= least.1
}

// The widest name, and a pillar J that snaps all nine others.
fn wordiest_cave() -> Attempt {
  var draft = charted(1)
  draft.clear()
  draft.name = "W".repeat(24)
  for at in 0..grid.spot_count {
    if grid.distance(at, spot(20, 10)) <= 4 { draft.paint(at, :floor) }
  }

  draft.paint(spot(20, 10), :pillar)
  draft.paint(spot(20, 12), :fern)
  draft.paint(spot(20, 14), :roost)
  for column in 16..=24 by 2 { draft.paint(spot(column, 6), :cracked_pillar) }
  for (column, row) in [(15, 7), (25, 7), (14, 8), (26, 8)] {
    draft.paint(spot(column, row), :cracked_pillar)
  }

  Attempt.begin(:made(code.write(draft))) else panic("no cave")
}

test "a made cave's name, button and longest survey are all in sight" {
  set_time_limit(120s)
  fresh = wordiest_cave()
  tab = open_on_touch_screen("First Light", 360, 640)
  store_attempt(tab, fresh.kept())
  tab.reload()
  tap_tile(tab, fresh.game.cave, spot(20, 10))
  expect tab.texts(css(".forecast"))[0]
    .ends_with("That snaps A, B, C, D, E, F, G, H and I, so more may follow.")
  for (width, height) in [(360, 640), (390, 664), (800, 380), (1280, 576), (1280, 672)] {
    tab.resize(width, height)
    expect is_on_screen(tab, "Back to the maker", width, height)
    expect_survey_in_sight(tab, width, height)
  }
}
