import test_tabs { BrowserTab, css, wait }
import ./driver { cave_name, make_from, open_game, open_maker, open_on_touch_screen, paint, reload }
import ./driver { saved_draft, store_draft, verdict }
import ./layout { Point }
import ./making/sample_drafts { charted, scribbled }
import ./rules/sample_caves { pillar_of }

with test_tabs

type Way = from_the_game | from_the_maker | from_a_made_cave

// Presses a point of the window, which has to be somewhere in the target.
fn press_at(
  tab: BrowserTab,
  at: Point,
  is_finger: Bool,
  target: Str = css(".app"),
  held: Duration = 0ms,
) {
  box = tab.bounding_box(target)
  if is_finger {
    tab.finger_down(target, at.x - box.x, at.y - box.y)
    wait(held)
    tab.finger_up()
  } else {
    tab.point_at(target, at.x - box.x, at.y - box.y)
    tab.pointer_down()
    wait(held)
    tab.pointer_up()
  }
}

// Starts in the maker, and opens it again by a press that's part of the way along a button.
fn reopen(tab: BrowserTab, way: Way, part: F64, is_finger: Bool) -> Point {
  if way != :from_the_maker { tab.click("Back to the game") }
  if way != :from_a_made_cave { tab.click("Caves") }
  button = if way == :from_a_made_cave { "Back to the maker" } else { "Make a cave" }
  tab.hover(button)
  box = tab.bounding_box(button)
  at = Point { x: box.x + part * box.width, y: box.y + box.height / 2.0 }
  press_at(tab, at, is_finger, target: button)
  at
}

// The draft has loose roof and isn't the cave in play, so that any brush or button would change it.
test "however the maker is opened, a double click or a double tap does nothing else" {
  set_time_limit(240s)
  (width, height, is_finger) =
    each((360, 640, true), (800, 380, true), (1280, 800, false), (1920, 1080, false))
  tab = open_on_touch_screen("A Shared Load", width, height)
  tab.set_frame_rate(1)
  open_maker(tab)
  wait(1s)
  tab.click("Play it")
  left = scribbled(2, [(pillar_of(charted(2).cave, 'B'), :floor)])
  store_draft(tab, left)
  tab.click("Back to the maker")
  wait(1s)
  tab.click("Roost")
  for way in Way.all {
    for (part, gap, slip) in [(0.1, 60ms, 0.0), (0.5, 200ms, -25.0), (0.9, 450ms, 20.0)] {
      at = reopen(tab, way, part, is_finger)
      wait(gap)
      press_at(tab, at.moved(-slip.abs(), slip), is_finger, held: gap / 2)
      expect saved_draft(tab) == left and tab.is_disabled("Undo") and tab.is_checked("Roost")
      expect tab.is_focused(css("#draft")) and tab.count(css("dialog")) == 0
      wait(1s)
    }
  }
}

test "a later press on the same spot paints, and so do quick ones elsewhere" {
  set_time_limit(120s)
  is_finger = each(false, true)
  tab = open_on_touch_screen("A Shared Load", 1440, 900)
  open_maker(tab)
  at = reopen(tab, :from_the_game, 0.2, is_finger)

  // A tile is 36 pixels wide here, and these four are all rock.
  for (pause, left, dug) in [(0ms, 72.0, 1), (0ms, 108.0, 2), (600ms, 0.0, 3), (0ms, 36.0, 4)] {
    wait(pause)
    press_at(tab, at.moved(-left, 0.0), is_finger)
    expect saved_draft(tab)?.cave.spots_where(tile => tile.ground != :wall).size == 143 + dug
  }
}

test "after a double click, keys and clicks work, also in a dialog that a key opens" {
  tab = open_game()
  tab.click("Caves")
  tab.double_click("Make a cave")
  tab.press_in("Caves", "enter")
  wait(1s)
  tab.click("Hairline")
  expect cave_name(tab) == "Hairline"
}

test "a double click on Make a cave only opens the maker" {
  set_time_limit(120s)
  (width, height) = each((1920, 1080), (1440, 900))
  tab = make_from("A Shared Load")
  tab.resize(width, height)
  reload(tab)
  tab.click("Caves")
  tab.double_click("Make a cave")
  expect saved_draft(tab) == charted(2) and tab.is_disabled("Undo")
  expect verdict(tab) == "2 answers."
  wait(600ms)
  paint(tab, "Bare floor", [pillar_of(charted(2).cave, 'B')])
  expect verdict(tab) == "10 tiles have no support."
}
