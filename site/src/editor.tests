import test_tabs { css }
import ./driver { cave_name, choose_cave, knock_out, make_from, open_cave, open_maker, paint }
import ./driver { point_at_draft, reload, remark, saved_draft, verdict }
import ./making/sample_drafts { charted, scribbled }
import ./rules/cave
import ./rules/sample_caves { spot }

with test_tabs

test "the draft is at first the cave in play as it started, and then stays until a Copy" {
  tab = open_cave("The Cathedral")
  knock_out(tab, "A")
  open_maker(tab)
  expect saved_draft(tab) == charted(12) and tab.is_disabled("Undo")
  choose_cave(tab, "The Prop")
  expect cave_name(tab) == "The Prop"
  open_maker(tab)
  expect saved_draft(tab) == charted(12)
  tab.click("Copy the cave in play")
  expect saved_draft(tab) == charted(3)
  tab.click("Undo")
  expect saved_draft(tab) == charted(12)
}

test "Undo takes back one stroke or Clear at a time, and skips any that changed nothing" {
  tab = make_from("First Light")
  paint(tab, "Slab 3 thick", [spot(5, 17), spot(15, 17)])
  dug = scribbled(1, [5, 7, 9, 11, 13, 15].map(column => (spot(column, 17), draft.Brush.thick)))
  expect saved_draft(tab) == dug
  for brush in ["Slab 3 thick", "Just look"] { paint(tab, brush, [spot(5, 17)]) }
  paint(tab, "Fern", [spot(0, 16), spot(0, 18)])
  for _ in 0..2 { tab.click("Clear") }
  expect saved_draft(tab)?.cave == cave.Cave.solid_rock()
  tab.click("Undo")
  expect saved_draft(tab) == dug
  tab.press("z")
  expect saved_draft(tab) == charted(1) and tab.is_disabled("Undo")
}

test "the Undo of a stroke or a Clear keeps a later name and strikes, and that of a Copy doesn't" {
  tab = make_from("First Light")
  paint(tab, "Fern", [spot(5, 17)])
  tab.click("Clear")
  tab.type("Name", "Mine")
  tab.type("Strikes", "4")
  tab.click("Copy the cave in play")
  expect tab.value("Name") == "First Light" and tab.value("Strikes") == "1"
  for _ in 0..3 {
    tab.click("Undo")
    expect tab.value("Name") == "Mine" and tab.value("Strikes") == "4"
  }

  expect saved_draft(tab)?.cave == charted(1).cave and tab.is_disabled("Undo")
}

test "a name stops at 24 characters, and typing it runs no shortcut" {
  tab = make_from("First Light")
  paint(tab, "Fern", [spot(5, 17)])
  tab.type("Name", "🦇".repeat(30))
  expect tab.value("Name") == "🦇".repeat(24)
  for key in ["z", "c", "m"] { tab.press_in("Name", key) }
  expect tab.value("Name") == "🦇".repeat(24) and saved_draft(tab)?.name == "🦇".repeat(24)
  expect tab.is_enabled("Undo") and tab.is_visible("Mute") and tab.count(css("dialog")) == 0
}

test "a drag of pillars stops at ten, and says why" {
  tab = make_from("First Light")
  paint(tab, "Pillar", [spot(5, 17), spot(41, 17)])
  expect saved_draft(tab)?.cave.pillars()[2..] == List.filled_by(8, i => spot(5 + 2 * i, 17))
  expect tab.texts(css(".refusal")) == ["A cave can have ten pillars at most."]
  tab.click("Undo")
  expect saved_draft(tab) == charted(1) and tab.texts(css(".refusal")) == [""]
}

test "two tabs share the draft, and neither's Undo erases the other's work" {
  (first, second) = (make_from("First Light"), make_from("The Prop"))
  paint(first, "Fern", [spot(5, 17)])
  expect first.is_enabled("Undo")
  paint(second, "Roost", [spot(7, 17)])
  point_at_draft(first, spot(7, 17))
  expect remark(first).starts_with("Roof 1 thick, over a roost.") and first.is_disabled("Undo")
  second.click("Undo")
  expect saved_draft(first) == scribbled(1, [(spot(5, 17), :fern)])

  // A field follows even while it has the focus.
  first.type("Name", "Mine")
  second.type("Name", "First Light")
  expect first.value("Name") == "First Light"
  expect saved_draft(first) == scribbled(1, [(spot(5, 17), :fern)])
}

test "a damaged draft gives way to a copy of the cave in play" {
  tab = open_cave("The Prop")
  tab.store(:local, "skylights-draft", each("[1", "7", `"cave1-1az"`))
  open_maker(tab)
  expect saved_draft(tab) == charted(3)
}

test "with a full store painting goes on, and the last draft that was saved isn't lost" {
  tab = make_from("First Light")
  expect tab.count(css(".unsaved")) == 0
  tab.set_storage_full(true)
  for column in [5, 7] { paint(tab, "Fern", [spot(column, 17)]) }
  tab.store(:local, "skylights-muted", "true")
  tab.click("Back to the game")
  open_maker(tab)
  point_at_draft(tab, spot(5, 17))
  expect remark(tab).starts_with("Roof 1 thick, over a fern.") and tab.is_enabled("Undo")
  expect tab.count(css(".unsaved")) == 1 and saved_draft(tab) == charted(1)
  tab.set_storage_full(false)
  tab.click("Undo")
  expect tab.count(css(".unsaved")) == 0
    and saved_draft(tab) == scribbled(1, [(spot(5, 17), :fern)])
}

test "a Clear outlasts a reload with the name and the strikes, but its Undo and the brush don't" {
  tab = make_from("The Prop")
  tab.click("Roost")
  tab.click("Clear")
  reload(tab)
  open_maker(tab)
  expect saved_draft(tab)?.cave == cave.Cave.solid_rock()
  expect tab.value("Name") == "The Prop" and tab.value("Strikes") == "2"
  expect verdict(tab) == "It needs a fern and a roost."
  expect tab.is_disabled("Undo") and tab.is_checked("Bare floor")
}
