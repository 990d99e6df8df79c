import test_tabs { BrowserTab, css, open_blank_tab, wait }
import ./caves/levels
import ./driver { cave_name, choose_cave, fallen_tiles, goals, knock_out, load, open_cave, reload }
import ./rules/sample_caves { pillar_of }

with test_tabs

fn open_with(key: Str, saved_text: Str) -> BrowserTab {
  tab = open_blank_tab()
  tab.store(:local, key, saved_text)
  load(tab)
  tab
}

fn heading(tab: BrowserTab) -> List<Text> { tab.texts(css(".intro h3")) }

fn finished_caves(tab: BrowserTab) -> List<Text> {
  tab.click("Caves")
  tab.texts(css(".finished strong"))
}

test "damaged progress starts from the first cave, and is set aside at the next win" {
  damaged = each(`{"finished":[1,2`, `{"finished":["1"]}`, `{"finished":[1,1e99]}`, "[1,2]")
  tab = open_with("skylights", damaged)
  expect heading(tab) == ["Cave 1 of 12"]
  knock_out(tab, "B")
  expect tab.stored(:local, "skylights.unread") == damaged
  tab.reload()
  expect heading(tab) == ["Cave 2 of 12"] and finished_caves(tab) == ["1. First Light"]
}

test "saved numbers that aren't caves are ignored, and the real ones still count" {
  tab = open_with("skylights", `{"finished":[13,3,0,-2,1,1,9007199254740991]}`)
  expect heading(tab) == ["Cave 2 of 12"]
  knock_out(tab, "AB")
  tab.reload()
  expect heading(tab) == ["Cave 4 of 12"]
  expect finished_caves(tab) == ["1. First Light", "2. A Shared Load", "3. The Prop"]
}

test "with every cave finished, play resumes in the last" {
  tab = open_with("skylights", `{"finished":[1,2,3,4,5,6,7,8,9,10,11,12,13]}`)
  expect heading(tab) == ["Cave 12 of 12"] and finished_caves(tab).size == 12
}

test "winning a cave again saves it only once" {
  tab = open_with("skylights", `{"finished":[]}`)
  knock_out(tab, "B")
  tab.click("Play it again")
  knock_out(tab, "B")
  expect tab.stored(:local, "skylights") == `{"finished":[1]}`
}

test "a cave can be won when nothing can be saved" {
  tab = open_with("skylights", `{"finished":[]}`)
  tab.set_storage_full(true)
  knock_out(tab, "B")
  expect tab.is_visible("Dismiss")
  expect tab.is_visible("Daylight!")
    and tab.texts(css(".report")) == ["Pillar B is out. 12 tiles fell."]
  tab.click("Next cave")
  expect heading(tab) == ["Cave 2 of 12"]
}

test "a damaged sound setting leaves the sound on, and can be changed" {
  tab = open_with("skylights-muted", "loud")
  tab.click("Mute")
  tab.reload()
  expect tab.is_visible("Unmute")
}

fn standing(tab: BrowserTab) -> Text { tab.texts(css(".pillars button:not(.gone)")).join("") }

// The text that's kept for an attempt at a charted cave.
fn kept_text(number: levels.Number, letters: Str) -> Text {
  cave = levels.load(number).start.cave
  spots = letters.bytes.map(letter => "{pillar_of(cave, letter)}")
  `{"origin":{"charted":` + "{number}" + `},"strikes":[` + spots.join(",") + "]}"
}

test "an attempt comes back, and Undo takes its strikes back one at a time" {
  tab = open_cave("The Cathedral")
  knock_out(tab, "AC")
  expect tab.stored(:local, "skylights-attempt") == kept_text(12, "AC")
  reload(tab)
  expect cave_name(tab) == "The Cathedral"
  expect goals(tab) == ["3/5", "3/3", "2"] and standing(tab) == "BDEGHI"
  tab.click("Undo")
  expect goals(tab) == ["3/5", "3/3", "3"] and standing(tab) == "BCDEGHI"
  tab.click("Undo")
  expect goals(tab) == ["0/5", "3/3", "4"] and tab.is_disabled("Undo")
  reload(tab)
  expect cave_name(tab) == "The Cathedral" and goals(tab) == ["0/5", "3/3", "4"]
}

test "a strike is kept while its collapse is still showing, and comes back at rest" {
  set_time_limit(120s)
  tab = open_cave("The Cathedral")
  tab.click("Knock out pillar A")
  wait(1s)
  expect tab.is_visible("Wave 1")
  reload(tab)
  expect tab.count(css(".wave")) == 0
  expect goals(tab) == ["3/5", "3/3", "3"] and standing(tab) == "BCDEGHI"
  expect fallen_tiles(tab, levels.load(12).start.cave).size == 28
  knock_out(tab, "CGE")
  expect tab.is_visible("Daylight!")
}

test "a lost attempt comes back with its card, and a won one gives way to the first unfinished" {
  tab = open_cave("The Prop")
  knock_out(tab, "B")
  reload(tab)
  expect tab.is_visible("The bats are awake") and goals(tab) == ["1/2", "1/2", "1"]
  tab.click("Take it back")
  knock_out(tab, "AB")
  expect tab.is_visible("Daylight!")
  reload(tab)
  expect cave_name(tab) == "First Light" and finished_caves(tab) == ["3. The Prop"]
}

test "an attempt that ran out of strikes comes back with its card, and Restart is kept" {
  tab = open_cave("Too Much Help")
  knock_out(tab, "CB")
  reload(tab)
  expect tab.is_visible("No strikes left")
  tab.click("Restart")
  reload(tab)
  expect cave_name(tab) == "Too Much Help" and goals(tab)[2] == "2"
}

test "a kept attempt that's damaged or refused is ignored whole, and the rest is remembered" {
  set_time_limit(120s)
  tab = open_blank_tab()
  tab.store(:local, "skylights", `{"finished":[1]}`)
  tab.store(:local, "skylights-muted", "true")
  for text in [
    kept_text(12, "AA"),
    kept_text(12, "AF"),  // F has snapped.
    kept_text(3, "BA"),   // The bats are awake.
    kept_text(4, "CBA"),  // No strikes are left.
    kept_text(12, "A".repeat(100_000)),
    kept_text(12, "A").replace("]", ",0]"),
    kept_text(12, "A").replace("]", ",-1]"),
    kept_text(12, "A").replace("]", ",662]"),
    kept_text(12, "A").replace("12", "13"),
    kept_text(12, "A").replace("]}", ""),
    `{"origin":{"charted":12}}`,
    `{"origin":{"wild":1e99},"strikes":[]}`,
    `{"origin":{"wild":2},"strikes":[]}`,  // This seed gives no cave.
    "",
  ] {
    tab.store(:local, "skylights-attempt", text)
    tab.visit("/")
    expect cave_name(tab) == "A Shared Load" and goals(tab)[2] == "2" and tab.is_disabled("Undo")
    expect tab.is_visible("Unmute") and finished_caves(tab) == ["1. First Light"]
  }
}

test "a kept attempt that wins doesn't mark its cave finished" {
  tab = open_with("skylights-attempt", kept_text(12, "ACGE"))
  expect cave_name(tab) == "First Light" and finished_caves(tab) == []
}

test "play in one tab leaves another alone, and the page opens at the attempt that changed last" {
  first = open_cave("The Cathedral")
  knock_out(first, "A")
  second = open_cave("Between Waves")
  knock_out(second, "D")
  expect cave_name(first) == "The Cathedral" and goals(first) == ["3/5", "3/3", "3"]
  reload(first)
  expect cave_name(first) == "Between Waves" and goals(first) == ["0/3", "2/2", "1"]
}

test "a key that changes nothing doesn't replace another tab's attempt" {
  (first, second) = (open_cave("The Prop"), open_cave("Hairline"))
  first.press(each("z", "r"))
  reload(second)
  expect cave_name(second) == "Hairline"
}

test "a choice is kept even if the tab has missed another's save" {
  tab = open_cave("The Prop")
  tab.store(:local, "skylights-attempt", kept_text(12, "A"), is_heard: false)
  choose_cave(tab, "The Prop")
  reload(tab)
  expect cave_name(tab) == "The Prop"
}

test "with a full store play goes on, and an earlier state of the attempt doesn't come back" {
  tab = open_cave("The Cathedral")
  knock_out(tab, "A")
  tab.set_storage_full(true)
  knock_out(tab, "CG")
  tab.click("Undo")
  expect goals(tab) == ["3/5", "3/3", "2"] and not tab.is_visible("Dismiss")
  reload(tab)
  expect cave_name(tab) == "First Light"
}

test "once there's room again, the whole attempt is kept" {
  tab = open_cave("The Cathedral")
  tab.set_storage_full(true)
  knock_out(tab, "A")
  tab.set_storage_full(false)
  knock_out(tab, "C")
  reload(tab)
  expect goals(tab) == ["3/5", "3/3", "2"] and standing(tab) == "BDEGHI"
}
