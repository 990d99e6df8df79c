import test_tabs { css, wait }
import ./driver { open_on_touch_screen }

with test_tabs

test "on a phone, a tap on a lettered button knocks out that pillar" {
  tab = open_on_touch_screen("The Cathedral", 360, 640)
  tab.finger_down("Knock out cracked pillar J", 20.0, 10.0)
  wait(100ms)
  tab.finger_up()
  expect tab.texts(css(".pillars .gone")) == ["J"]
}
