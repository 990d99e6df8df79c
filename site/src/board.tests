import test_tabs { BrowserTab, css, wait }
import ./caves/levels
import ./driver { goals, open_game, open_on_touch_screen, pixel_of, point_at, press_each }
import ./driver { tap_pixel, tap_tile }
import ./layout { Point }
import ./rules/sample_caves { spot }

with test_tabs

// Taps the first cave, and checks that this strikes only if a forecast was already showing.
fn tap_and_check(tab: BrowserTab, pixel: Point) {
  had_forecast = tab.count(css(".forecast")) == 1
  tap_pixel(tab, pixel)
  wait(400ms)
  expect had_forecast or goals(tab)[2] == "1"
}

test "no tap strikes a pillar whose forecast wasn't showing, on any side of it" {
  set_time_limit(120s)
  (column, row) = each((30, 8), (29, 9), (27, 9), (26, 8), (27, 7), (29, 7))
  tab = open_on_touch_screen("First Light", 390, 664)
  tab.set_frame_rate(1)
  cave = levels.load(1).start.cave
  (pillar, neighbor) = (pixel_of(tab, cave, spot(28, 8)), pixel_of(tab, cave, spot(column, row)))
  for part in [0.53, 0.51, 0.501, 0.49, 0.0] {
    tap_and_check(tab, neighbor)
    tap_and_check(tab, pillar.moved(part * (neighbor.x - pillar.x), part * (neighbor.y - pillar.y)))
  }

  tap_and_check(tab, pillar)
  expect goals(tab)[2] == "0"
}

test "a mouse strikes where its button is let go, and not where it was pressed" {
  tab = open_game()
  cave = levels.load(1).start.cave
  point_at(tab, cave, spot(28, 8))
  tab.pointer_down()
  point_at(tab, cave, spot(30, 8))
  tab.pointer_up()
  wait(5s)
  expect goals(tab) == ["0/2", "1/1", "1"]
  expect tab.texts(css(".finding")) == ["Roof 1 thick, over a fern. Held by pillar B, 1 tile away."]
  tab.pointer_down()
  point_at(tab, cave, spot(28, 8))
  tab.pointer_up()
  wait(5s)
  expect tab.texts(css(".report")) == ["Pillar B is out. 12 tiles fell."]
}

test "Space and Enter strike nothing until a tile is picked, and the cave leaves M to the page" {
  tab = open_game()
  tab.focus(css("canvas"))
  press_each(tab, "space enter")
  wait(5s)
  expect goals(tab) == ["0/2", "1/1", "1"]
  for (shown, gone) in [("Unmute", "Mute"), ("Mute", "Unmute")] {
    tab.press("m")
    expect tab.is_visible(shown) and not tab.is_visible(gone)
  }

  press_each(tab, "down space")
  wait(5s)
  expect tab.is_visible("The bats are awake") and goals(tab) == ["0/2", "0/1", "0"]
}

test "a finger's first tap on a pillar only looks, and its second strikes" {
  tab = open_on_touch_screen("First Light", 1280, 800)
  for strikes_left in ["1", "0"] {
    tap_tile(tab, levels.load(1).start.cave, spot(28, 8))
    wait(500ms)
    expect goals(tab)[2] == strikes_left
    expect tab.count(css(".forecast")) == if strikes_left == "1" { 1 } else { 0 }
  }
}

test "a first tap at the very edge of a pillar doesn't strike it" {
  tab = open_on_touch_screen("First Light", 390, 664)
  cave = levels.load(1).start.cave
  (pillar, fern) = (pixel_of(tab, cave, spot(28, 8)), pixel_of(tab, cave, spot(30, 8)))
  for x in [fern.x, (pillar.x + fern.x) / 2.0 + 0.01] {
    tap_pixel(tab, Point { x, y: fern.y })
    wait(500ms)
  }

  expect goals(tab)[2] == "1"
}
