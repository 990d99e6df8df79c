import test_tabs { BrowserTab, css, wait }
import ./caves/levels
import ./driver { goals, open_on_touch_screen, pixel_of }

with test_tabs

// Taps the first cave, and checks that this strikes only if a forecast was already showing.
fn tap_and_check(tab: BrowserTab, pixel: layout.Point) {
  had_forecast = tab.count(css(".forecast")) == 1
  tab.finger_down(css("canvas"), pixel.x, pixel.y)
  tab.finger_up()
  wait(400ms)
  expect had_forecast or goals(tab)[2] == "1"
}

test "no tap strikes a pillar whose forecast wasn't showing, on any side of it" {
  set_time_limit(120s)
  (column, row) = each((30, 8), (29, 9), (27, 9), (26, 8), (27, 7), (29, 7))
  tab = open_on_touch_screen("First Light", 390, 664)
  tab.set_frame_rate(1)
  cave = levels.load(1).start.cave
  (pillar, neighbor) = (pixel_of(tab, cave, 28, 8), pixel_of(tab, cave, column, row))
  for part in [0.53, 0.51, 0.501, 0.49, 0.0] {
    tap_and_check(tab, neighbor)
    tap_and_check(tab, pillar.moved(part * (neighbor.x - pillar.x), part * (neighbor.y - pillar.y)))
  }

  tap_and_check(tab, pillar)
  expect goals(tab)[2] == "0"
}
