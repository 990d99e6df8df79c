import test_tabs { BrowserTab, css, open_blank_tab }
import ./driver { knock_out }

with test_tabs

fn open_with(key: Str, saved_text: Str) -> BrowserTab {
  tab = open_blank_tab()
  tab.store(:local, key, saved_text)
  tab.visit("/")
  tab.set_frame_rate(5)
  tab
}

fn heading(tab: BrowserTab) -> List<Text> { tab.texts(css(".intro h3")) }

fn finished_caves(tab: BrowserTab) -> List<Text> {
  tab.click("Caves")
  tab.texts(css(".finished strong"))
}

test "damaged progress starts from the first cave, and is set aside at the next win" {
  damaged = each(`{"finished":[1,2`, `{"finished":["1"]}`, `{"finished":[1,1e99]}`, "[1,2]")
  tab = open_with("skylights", damaged)
  expect heading(tab) == ["Cave 1 of 12"]
  knock_out(tab, "B")
  expect tab.stored(:local, "skylights.unread") == damaged
  tab.reload()
  expect heading(tab) == ["Cave 2 of 12"] and finished_caves(tab) == ["1. First Light"]
}

test "saved numbers that aren't caves are ignored, and the real ones still count" {
  tab = open_with("skylights", `{"finished":[13,3,0,-2,1,1,9007199254740991]}`)
  expect heading(tab) == ["Cave 2 of 12"]
  knock_out(tab, "AB")
  tab.reload()
  expect heading(tab) == ["Cave 4 of 12"]
  expect finished_caves(tab) == ["1. First Light", "2. A Shared Load", "3. The Prop"]
}

test "with every cave finished, play resumes in the last" {
  tab = open_with("skylights", `{"finished":[1,2,3,4,5,6,7,8,9,10,11,12,13]}`)
  expect heading(tab) == ["Cave 12 of 12"] and finished_caves(tab).size == 12
}

test "winning a cave again saves it only once" {
  tab = open_with("skylights", `{"finished":[]}`)
  knock_out(tab, "B")
  tab.click("Play it again")
  knock_out(tab, "B")
  expect tab.stored(:local, "skylights") == `{"finished":[1]}`
}

test "a cave can be won when nothing can be saved" {
  tab = open_with("skylights", `{"finished":[]}`)
  tab.set_storage_full(true)
  knock_out(tab, "B")
  expect tab.is_visible("Daylight!")
    and tab.texts(css(".report")) == ["Pillar B is out. 12 tiles fell."]
  tab.click("Next cave")
  expect heading(tab) == ["Cave 2 of 12"]
}

test "a damaged sound setting leaves the sound on, and can be changed" {
  tab = open_with("skylights-muted", "loud")
  tab.click("Mute")
  tab.reload()
  expect tab.is_visible("Unmute")
}
