import test_tabs { BrowserTab, TestColor, css, open_blank_tab, wait }
import ./attempt { Kept }
import ./driver { cave_name, choose_cave, color_at, goals, has_finished_none, knock_out, open_cave }
import ./driver { open_game, open_page, paste_link, pixel_of, reload, store_attempt }
import ./making/code
import ./making/sample_drafts { charted, struck }
import ./rules/cave { Cave }
import ./rules/sample_caves { pillar_of }

with test_tabs

const refusal = "That link isn't a cave that can be played."
const odd_name = "Pele & <b>Hiʻiaka</b> #1"

fn odd_code() -> Text {
  var draft = charted(2)
  draft.strikes_allowed = 3
  draft.name = odd_name
  code.write(draft)
}

// First Light with five strikes, with A cracked, without B, without its roost, and as it's left
// once it has been lost or won.
fn unplayable_codes() -> List<Text> {
  var cracked = charted(1), unpropped = charted(1), batless = charted(1)
  cracked.paint(pillar_of(cracked.cave, 'A'), :cracked_pillar)
  unpropped.paint(pillar_of(unpropped.cave, 'B'), :floor)
  batless.paint(batless.cave.roosts()[0], :floor)
  [code.write(charted(1)).replace("cave1-1", "cave1-5")]
    + [cracked, unpropped, batless, struck(1, 'A'), struck(1, 'B')].map(draft => code.write(draft))
}

test "a link starts its cave, and after that a reload keeps the player's place" {
  set_time_limit(120s)
  tab = open_page("/#{odd_code()}")
  expect cave_name(tab) == odd_name and goals(tab) == ["0/2", "1/1", "3"]
  expect tab.is_visible("A shared cave") and tab.address() == "/"
  knock_out(tab, "B")
  reload(tab)
  tab.click("Hint")
  wait(200ms)
  expect goals(tab)[2] == "2" and tab.texts(css(".hint")) == ["Try pillar A."]
  choose_cave(tab, "Hairline")
  reload(tab)
  expect cave_name(tab) == "Hairline"
  for _ in 0..2 {
    paste_link(tab, odd_code())
    expect cave_name(tab) == odd_name and goals(tab)[2] == "3"
    knock_out(tab, "B")
  }
}

test "a link that's cut short, unreadable or unplayable is refused, and changes nothing" {
  set_time_limit(120s)
  tab = open_cave("The Cathedral")
  knock_out(tab, "A")
  good = odd_code()
  for text in [good[..good.size - 10], "cav", "%E0%A4%A"] + unplayable_codes() {
    paste_link(tab, text)
    other = open_page("/#{text}")
    for it in [tab, other] {
      expect it.is_visible(refusal) and it.address() == "/"
      expect cave_name(it) == "The Cathedral" and goals(it) == ["3/5", "3/3", "3"]
    }

    other.close()
    tab.click("OK")
  }

  paste_link(tab, "cav")
  paste_link(tab, good)
  expect cave_name(tab) == odd_name and not tab.is_visible(refusal)
}

test "the refusal waits for someone who opened the link in the background" {
  tab = open_page("/#cav")
  tab.hide()
  wait(1m)
  tab.show()
  expect tab.is_visible(refusal)
}

test "a link closes any dialog, and leaves the latest wild cave and the finished ones alone" {
  tab = open_game()
  tab.store(:local, "skylights-wild", "1")
  tab.click(each("Caves", "Help"))
  paste_link(tab, code.write(charted(1)))
  expect tab.count(css("dialog")) == 0
  knock_out(tab, "B")
  expect tab.is_visible("Daylight!") and not tab.is_visible("Next cave")
  tab.click("Caves")
  expect tab.count(css(".finished")) == 0 and tab.texts(css(".wild")) == ["The Lost Throat"]
}

test "a kept attempt in a cave that the maker wouldn't offer is ignored" {
  set_time_limit(120s)
  is_own = each(true, false)
  tab = open_blank_tab()
  tab.store(:local, "skylights", `{"finished":[1,2]}`)
  for text in [odd_code(), ""] + unplayable_codes() {
    kept = Kept { origin: if is_own { :made(text) } else { :shared(text) }, strikes: [] }
    store_attempt(tab, kept)
    tab.visit("/")
    expect cave_name(tab) == if text == odd_code() { odd_name } else { "The Prop" }
  }
}

// The colors on and round the letter of each of a cave's pillars.
fn lettering(tab: BrowserTab, cave: Cave) -> List<TestColor> {
  cave.pillars().flat_map(at => {
    center = pixel_of(tab, cave, at)
    List.filled_by(12, i => center.toward(F64(i) * 2.4, F64(i))).map(it => color_at(tab, it))
  })
}

test "a link's pillars have their own letters, after an attempt with the very same tiles" {
  set_time_limit(120s)
  is_reloaded = each(false, true)
  shared = struck(2, 'B')
  fresh = open_page("/#{code.write(shared)}", browser: "another")
  tab = open_cave("A Shared Load")
  for it in [fresh, tab] { it.set_reduced_motion(true) }
  knock_out(tab, if is_reloaded { "B" } else { "BC" })
  if is_reloaded { reload(tab) } else { tab.click("Undo") }
  wait(400ms)
  paste_link(tab, code.write(shared))
  expect tab.texts(css(".pillars button")) == ["A", "B", "C"] and goals(tab) == ["0/2", "1/1", "2"]
  expect lettering(tab, shared.cave) == lettering(fresh, shared.cave)
  knock_out(tab, "C")
  expect tab.texts(css(".report")) == ["Pillar C is out. 2 tiles fell."]
}

test "winning an unchanged copy of a charted cave offers no next cave, and finishes none" {
  set_time_limit(120s)
  tab = open_page("/#{code.write(charted(2))}")
  knock_out(tab, "BA")
  expect tab.is_visible("Daylight!")
  expect tab.texts(css(".ending button")) == ["Play it again", "Find a wild cave"]
  reload(tab)
  expect cave_name(tab) == "First Light" and goals(tab) == ["0/2", "1/1", "1"]
  tab.click("Caves")
  expect has_finished_none(tab)
}
