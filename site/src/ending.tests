import test_tabs { BrowserTab, css, wait }
import ./attempt { Attempt, Origin }
import ./driver { cave_name, choose_cave, click_at, goals, is_on_screen, knock_out, open_cave }
import ./driver { open_game, open_on_touch_screen, press_each, reload, store_attempt }
import ./making/code
import ./making/sample_drafts { crowded }
import ./rules/sample_caves { pillar_of }

with test_tabs

test "after Enter on Next cave, an arrow surveys that cave with no Tab" {
  tab = open_game()
  tab.focus(css("canvas"))
  press_each(tab, "down down right right right enter")
  wait(5s)
  expect tab.is_focused("Next cave")
  tab.press("enter")
  tab.press("down")
  expect cave_name(tab) == "A Shared Load"
  expect tab.texts(css(".finding")) == ["Roof 1 thick, resting on pillar A."]
}

test "after the bats wake, the arrows work as soon as the strike is taken back" {
  tab = open_game()
  tab.focus(css("canvas"))
  press_each(tab, "down enter")
  wait(5s)
  expect tab.is_visible("The bats are awake") and tab.is_focused("Take it back")
  tab.press(each("enter", "z", "r"))
  press_each(tab, "down right right right")
  expect tab.texts(css(".finding")) == ["Roof 1 thick, resting on pillar B."]
}

type Exit = enter | space | click | undo_key | restart_key | another_cave | wild_cave

// Sends the card away, starting with the focus on one of its buttons.
fn leave_card(tab: BrowserTab, button: Str, exit: Exit) {
  tab.focus(button)
  match exit {
    :enter => tab.press("enter")
    :space => tab.press("space")
    :click => tab.click(button)
    :undo_key => tab.press("z")
    :restart_key => tab.press("r")
    :another_cave | :wild_cave => {
      tab.press("c")
      tab.press_in(if exit == :wild_cave { "Find a wild cave" } else { "Hairline" }, "enter")
    }
  }
}

test "however any card goes while it has the focus, the cave gets the focus" {
  set_time_limit(480s)
  (number, letters) = each((1, "B"), (12, "ACGE"), (1, "A"), (4, "CB"))
  tab = open_game()
  tab.set_frame_rate(1)
  for exit in Exit.all {
    for button in [css(".ending button:first-child"), css(".ending button:last-child")] {
      choose_cave(tab, css(".caves button:nth-child({number})"))
      knock_out(tab, letters)
      leave_card(tab, button, exit)
      expect tab.count(css(".ending")) == 0 and tab.is_focused(css("canvas"))
    }
  }
}

test "a card that goes without the focus leaves the focus where it is" {
  tab = open_cave("Too Much Help")
  knock_out(tab, "CB")
  tab.press_in("Undo", each("enter", "z"))
  expect tab.count(css(".ending")) == 0 and tab.is_focused("Undo")
}

test "an Enter that's held on Take it back doesn't strike the pillar again" {
  tab = open_game()
  tab.focus(css("canvas"))
  press_each(tab, "down enter")
  wait(5s)
  tab.key_down("enter")
  tab.key_repeat("enter")
  tab.key_up("enter")
  expect goals(tab) == ["0/2", "1/1", "1"]
}

// Checks that the whole cave, the goals and the card are in the window, and that none hides
// another.
fn expect_card_in_sight(tab: BrowserTab, width: Int, height: Int) {
  var boxes = tab.bounding_boxes(css(".app > header"))
  for part in [css("canvas"), css(".ending"), css(".goals")] {
    box = tab.bounding_box(part)
    expect is_on_screen(tab, part, width, height) and not boxes.any(other => other.overlaps(box))
    boxes.push(box)
  }

  expect not tab.overflows_horizontally(css("html, .ending"))
}

test "on a phone on its side, the card leaves the woken roost in sight, and the cave stays put" {
  tab = open_on_touch_screen("First Light", 800, 380)
  box = tab.bounding_box(css("canvas"))
  knock_out(tab, "A")
  expect tab.is_visible("The bats are awake") and goals(tab) == ["0/2", "0/1", "0"]
  expect_card_in_sight(tab, 800, 380)
  expect tab.bounding_box(css("canvas")) == box
  tab.tap("Take it back")
  expect goals(tab) == ["0/2", "1/1", "1"] and tab.is_focused(css("canvas"))
  expect tab.bounding_box(css("canvas")) == box
}

test "on an upright phone, the card leaves every lit fern in sight" {
  set_time_limit(120s)
  tab = open_on_touch_screen("The Cathedral", 360, 640)
  tab.set_frame_rate(1)
  knock_out(tab, "ACGE")
  expect tab.is_visible("Daylight!") and goals(tab) == ["5/5", "3/3", "0"]
  expect_card_in_sight(tab, 360, 640)
}

test "on an upright phone, a lost attempt is all in sight, also after a reload" {
  tab = open_on_touch_screen("A Shared Load", 360, 640)
  knock_out(tab, "BC")
  for _ in 0..2 {
    expect tab.is_visible("No strikes left") and goals(tab) == ["0/2", "1/1", "0"]
    expect_card_in_sight(tab, 360, 640)
    tab.scroll_by(css("html"), 0, 1000)
    reload(tab)
  }
}

// Checks the card that has just come, and takes it away, which mustn't move the cave either.
fn check_and_undo(tab: BrowserTab, width: Int, height: Int) {
  expect_card_in_sight(tab, width, height)
  expect tab.is_focused(css(".ending .primary"))
  box = tab.bounding_box(css("canvas"))
  tab.press("z")
  expect tab.count(css(".ending")) == 0 and tab.bounding_box(css("canvas")) == box
}

// These have each of the three cards, the longest advice, the widest name and the most buttons.
test "on any screen, any card is in sight with the goals and the whole cave, which stays put" {
  set_time_limit(240s)
  var made = crowded()
  made.name = "W".repeat(24)
  (origin, letters, last): (Origin, Str, u8) = each(
    (:charted(1), "", 'A'),
    (:charted(4), "C", 'B'),
    (:charted(12), "ACG", 'E'),
    (:made(code.write(made)), "", 'J'),
  )
  fresh = Attempt.begin(origin) else panic("no cave")
  cave = fresh.game.cave
  pillar = pillar_of(cave, last)
  tab = open_game()
  tab.set_frame_rate(1)
  store_attempt(tab, fresh.kept())
  reload(tab)
  knock_out(tab, letters)
  for (width, height) in [
    (360, 640), (390, 664), (430, 932), (799, 799), (820, 1180),
    (800, 380), (932, 430), (1024, 575), (1024, 576), (1280, 672), (2560, 1440),
  ] {
    tab.resize(width, height)
    box = tab.bounding_box(css("canvas"))
    click_at(tab, cave, pillar)
    wait(5s)
    expect tab.bounding_box(css("canvas")) == box
    check_and_undo(tab, width, height)

    // The lettered buttons may be out of sight until the goals have been scrolled away.
    knock_out(tab, "{Char(last)}")
    check_and_undo(tab, width, height)
    tab.scroll_by(css("canvas"), 0, -1000)
  }
}
