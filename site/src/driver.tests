// Helpers for the page tests.
import json
import test_tabs { BrowserTab, TestColor, css, open_blank_tab, wait }
import ./attempt { Kept }
import ./layout { Layout, Point }
import ./making/code
import ./making/draft { Draft, whole_grid }
import ./rules/cave { Cave }
import ./rules/grid { Spot }
import ./rules/support

// A slow frame rate keeps a long wait cheap.
pub fn load(tab: BrowserTab, address: Str = "/") {
  tab.visit(address)
  tab.set_frame_rate(5)
}

// Tabs in different browsers share no storage.
pub fn open_page(address: Str, browser: Str = "tab") -> BrowserTab {
  tab = open_blank_tab(browser: browser)
  load(tab, address: address)
  tab
}

pub fn open_game() -> BrowserTab {
  tab = open_page("/")
  wait(400ms)
  tab
}

pub fn choose_cave(tab: BrowserTab, name: Str) {
  tab.click("Caves")
  tab.click(name)
}

pub fn open_cave(name: Str) -> BrowserTab {
  tab = open_game()
  choose_cave(tab, name)
  tab
}

pub fn open_on_touch_screen(name: Str, width: Int, height: Int) -> BrowserTab {
  tab = open_blank_tab()
  tab.add_touch_screen()
  tab.resize(width, height)
  load(tab)
  tab.tap("Caves")
  tab.tap(name)
  wait(400ms)
  tab
}

pub fn reload(tab: BrowserTab) {
  tab.reload()
  wait(400ms)
}

// Puts this after the # of a tab that's already open.
pub fn paste_link(tab: BrowserTab, text: Str) {
  tab.visit("/#{text}")
  wait(400ms)
}

// The page comes back to this attempt when it's next loaded.
pub fn store_attempt(tab: BrowserTab, kept: Kept) {
  tab.store(:local, "skylights-attempt", json.encode(kept))
}

pub fn press_each(tab: BrowserTab, keys: Str) {
  for key in keys.words() { tab.press(key.utf8_lossy()) }
}

// Whether all of an element is in a window of this size, as the page is scrolled now.
pub fn is_on_screen(tab: BrowserTab, target: Str, width: Int, height: Int) -> Bool {
  box = tab.bounding_box(target)
  0.0 <= box.x <= F64(width) - box.width and 0.0 <= box.y <= F64(height) - box.height
}

// Checks that each element that these selectors pick is wholly in the window.
pub fn expect_on_screen(tab: BrowserTab, selectors: [Str], width: Int, height: Int) {
  for selector in selectors { expect is_on_screen(tab, css(selector), width, height) }
}

pub fn layout_of(tab: BrowserTab, cave: Cave) -> Layout {
  box = tab.bounding_box(css("canvas"))
  layout.fit(cave, box.width, box.height)
}

pub fn pixel_of(tab: BrowserTab, cave: Cave, at: Spot) -> Point {
  layout_of(tab, cave).pixel_of(at)
}

pub fn point_at(tab: BrowserTab, cave: Cave, at: Spot) {
  pixel = pixel_of(tab, cave, at)
  tab.point_at(css("canvas"), pixel.x, pixel.y)
}

// Points at a corner of the canvas, where there's no tile.
pub fn point_away(tab: BrowserTab) { tab.point_at(css("canvas"), 1.0, 1.0) }

pub fn click_at(tab: BrowserTab, cave: Cave, at: Spot) {
  point_at(tab, cave, at)
  tab.pointer_down()
  tab.pointer_up()
}

pub fn tap_pixel(tab: BrowserTab, pixel: Point) {
  tab.finger_down(css("canvas"), pixel.x, pixel.y)
  tab.finger_up()
}

pub fn tap_tile(tab: BrowserTab, cave: Cave, at: Spot) { tap_pixel(tab, pixel_of(tab, cave, at)) }

// Strikes each pillar by its button, and lets the roof settle.
pub fn knock_out(tab: BrowserTab, letters: Str) {
  for letter in letters.chars {
    tab.click(css(".pillars button", text: "{letter}"))
    wait(5s)
  }
}

// Points at each tile of a cave's roof that could fall, and lists those that are now skylights.
pub fn fallen_tiles(tab: BrowserTab, cave: Cave) -> List<Spot> {
  cave.spots_where(tile => tile.has_roof()).filter(spot => {
    if support.is_held_by_a_wall(cave, spot) { return false }
    point_at(tab, cave, spot)
    tab.has_text(css(".finding"), "A skylight")
  })
}

pub fn cave_name(tab: BrowserTab) -> Text { tab.texts(css(".intro h2")).join("") }

// Strikes the pillar that Hint names.
pub fn follow_hint(tab: BrowserTab) {
  tab.click("Hint")
  wait(200ms)
  knock_out(tab, tab.texts(css(".hint"))[0].replace("Try pillar ", "").replace(".", ""))
}

// The ferns that are lit, the roosts that are dark, and the strikes that are left.
pub fn goals(tab: BrowserTab) -> List<Text> { tab.texts(css(".goals dd")) }

// Whether Caves, which has to be open, lists all twelve and marks none of them finished.
pub fn has_finished_none(tab: BrowserTab) -> Bool {
  tab.count(css(".caves button")) == 12 and tab.count(css(".finished")) == 0
}

pub fn color_at(tab: BrowserTab, pixel: Point) -> TestColor {
  tab.color_at(css("canvas"), pixel.x, pixel.y)
}

pub fn color_of(tab: BrowserTab, cave: Cave, at: Spot) -> TestColor {
  color_at(tab, pixel_of(tab, cave, at))
}

// Daylight is bright and warm. The roof is dark, and a pillar is bluish.
pub fn is_sunlit(color: TestColor) -> Bool { color.r > 130 and color.r > color.b + 25 }

// The color a little below a tile's center, clear of any number that's written there.
pub fn ground_color(tab: BrowserTab, cave: Cave, at: Spot) -> TestColor {
  fitted = layout_of(tab, cave)
  color_at(tab, fitted.pixel_of(at).moved(0.0, 0.24 * fitted.scale))
}

pub fn is_rust(color: TestColor) -> Bool { color.r > color.b + 30 and color.g < 120 }

pub fn open_maker(tab: BrowserTab) {
  tab.click("Caves")
  tab.click("Make a cave")
  wait(400ms)
}

// Opens the maker for the first time, while this cave is in play.
pub fn make_from(name: Str) -> BrowserTab {
  tab = open_cave(name)
  open_maker(tab)
  tab
}

pub fn draft_pixel(tab: BrowserTab, spot: Spot) -> Point { pixel_of(tab, whole_grid, spot) }

pub fn point_at_draft(tab: BrowserTab, spot: Spot) { point_at(tab, whole_grid, spot) }

// Chooses a brush, and makes one stroke by mouse from each of these tiles to the next.
pub fn paint(tab: BrowserTab, brush: Str, spots: [Spot]) {
  tab.click(brush)
  point_at_draft(tab, spots[0])
  tab.pointer_down()
  for spot in spots[1..] { point_at_draft(tab, spot) }
  tab.pointer_up()
}

// The page hears this as another tab's change.
pub fn store_draft(tab: BrowserTab, draft: Draft) {
  tab.store(:local, "skylights-draft", json.encode(code.write(draft)))
}

pub fn saved_draft(tab: BrowserTab) -> Draft? {
  code.read(try json.try_decode<Text>(try tab.stored(:local, "skylights-draft")))
}

// What the maker says of the tile that's picked out.
pub fn remark(tab: BrowserTab) -> Text { tab.texts(css(".remark")).join("") }

// The verdict once any search has ended.
pub fn verdict(tab: BrowserTab) -> Text {
  wait(400ms)
  tab.texts(css(".verdict")).join("")
}

pub fn shown_answer(tab: BrowserTab) -> Text {
  tab.click("Show answer")
  tab.texts(css(".answer")).join("")
}

pub fn copy_link(tab: BrowserTab) -> Text {
  tab.click("Copy link")
  wait(100ms)
  tab.copied() else panic("nothing was copied")
}

pub fn open_as_a_friend(address: Str) -> BrowserTab {
  open_page("/#{address.cut('#').1 else ""}", browser: "friend")
}
