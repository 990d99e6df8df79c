import test_tabs { BrowserTab, css, wait }
import ./driver { open_cave, open_on_touch_screen }

with test_tabs

test "on a phone, a tap on a lettered button knocks out that pillar" {
  tab = open_on_touch_screen("The Cathedral", 360, 640)
  tab.finger_down("Knock out cracked pillar J", 20.0, 10.0)
  wait(100ms)
  tab.finger_up()
  expect tab.texts(css(".pillars .gone")) == ["J"]
}

// How far each control is below the goals, which doesn't depend on how far the page has scrolled.
fn control_offsets(tab: BrowserTab) -> List<F64> {
  top = tab.bounding_box(css(".goals")).y
  tab.bounding_boxes(css("canvas, aside button")).map(box => (box.y - top).round())
}

test "no control moves when a pillar is surveyed" {
  set_time_limit(120s)
  tab = open_cave("The Cathedral")
  tab.set_frame_rate(1)
  for (width, height) in [(320, 568), (360, 640), (430, 740), (768, 1024), (1280, 800)] {
    tab.resize(width, height)
    tab.point_at(css("canvas"), 1.0, 1.0)
    expect tab.count(css(".finding")) == 0
    at_rest = control_offsets(tab)
    for letter in "ABCDEFGHIJ".chars {
      tab.focus(css(".pillars button", text: "{letter}"))
      expect tab.count(css(".forecast")) == 1 and control_offsets(tab) == at_rest
    }
  }
}
