import test_tabs { BrowserTab, TestColor, css, wait }
import ../caves/levels
import ../driver { color_at, color_of, goals, is_sunlit, knock_out, open_game, pixel_of }
import ../rules/cave { Cave }
import ../rules/sample_caves { spot }

with test_tabs

// The colors of the first cave's old skylight, of its ferns and roost, and of roof that B holds.
fn colors(tab: BrowserTab) -> List<TestColor> {
  cave = levels.load(1).start.cave
  places = [(6, 2), (7, 1), (30, 8), (26, 10), (23, 9), (28, 8), (27, 9), (29, 7), (30, 6)]
  places.map(((column, row)) => color_of(tab, cave, spot(column, row)))
}

fn changes_within(tab: BrowserTab, time: Duration) -> Bool {
  before = colors(tab)
  wait(time)
  colors(tab) != before
}

test "with reduced motion, the cave keeps still, and a wave is shown as it ends up" {
  is_reduced = each(true, false)
  tab = open_game()
  tab.set_frame_rate(20)
  tab.set_reduced_motion(is_reduced)
  wait(400ms)
  expect changes_within(tab, 1s) == not is_reduced

  // The wave starts after 800 ms, and its slabs would take 400 ms more to land.
  tab.click("Knock out pillar B")
  wait(900ms)
  expect is_sunlit(color_of(tab, levels.load(1).start.cave, spot(27, 9))) == is_reduced
  expect changes_within(tab, 400ms) == not is_reduced

  wait(1s)
  expect tab.is_visible("Daylight!") and goals(tab) == ["2/2", "1/1", "0"]
  expect changes_within(tab, 1s) == not is_reduced
}

// Whether light is leaking in between two tiles of a row of the first cave.
fn is_cracking(tab: BrowserTab, left_column: Int, row: Int) -> Bool {
  cave = levels.load(1).start.cave
  (left, right) =
    (pixel_of(tab, cave, spot(left_column, row)), pixel_of(tab, cave, spot(left_column + 2, row)))

  // A crack is thin, and shakes from side to side.
  parts = [0.44, 0.47, 0.5, 0.53, 0.56]
  parts.any(
    part => is_sunlit(tab.color_at(css("canvas"), left.x + part * (right.x - left.x), left.y))
  )
}

test "the tiles that are about to fall crack first, and the others don't" {
  tab = open_game()
  expect not is_cracking(tab, 27, 9)
  tab.click("Knock out pillar B")
  wait(700ms)
  expect is_cracking(tab, 27, 9) and not is_cracking(tab, 21, 7)
}

test "a roost is violet until it's woken, and a fern's tile is dark until it's lit" {
  cave = levels.load(1).start.cave
  tab = open_game()
  tab.set_reduced_motion(true)
  wait(400ms)
  asleep = color_of(tab, cave, spot(23, 9))
  knock_out(tab, "A")
  woken = color_of(tab, cave, spot(23, 9))
  expect asleep.b > asleep.r + 20 and woken.r > woken.b + 50

  tab.click("Undo")
  wait(400ms)
  expect not is_fern_in_the_sun(tab, cave)
  knock_out(tab, "B")
  expect is_fern_in_the_sun(tab, cave)
}

// Whether the floor shows bright between the fronds of the first cave's east fern.
fn is_fern_in_the_sun(tab: BrowserTab, cave: Cave) -> Bool {
  center = pixel_of(tab, cave, spot(30, 8))
  radius = 0.38 * center.distance_to(pixel_of(tab, cave, spot(32, 8)))
  around = List.filled_by(16, i => center.toward(F64(i) * 0.4, radius))
  around.any(it => is_sunlit(color_at(tab, it)))
}
