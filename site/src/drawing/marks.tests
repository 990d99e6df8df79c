import test_tabs { BrowserTab, css, wait }
import ../caves/levels
import ../driver { ground_color, open_cave, pixel_of }
import ../rules/grid { Spot }
import ../rules/sample_caves { spot }

with test_tabs

// The reddest pixel near the border between the tile that's this many steps away and the next.
fn red_past(tab: BrowserTab, cave: Cave, from: Spot, step: Int, steps: Int) -> Int {
  near = pixel_of(tab, cave, from + steps * step)
  far = pixel_of(tab, cave, from + (steps + 1) * step)
  reds = [0.46, 0.48, 0.5, 0.52].map(part => {
    tab.color_at(
      css("canvas"),
      near.x + part * (far.x - near.x),
      near.y + part * (far.y - near.y),
    ).r
  })

  reds.max() else 0
}

test "the ring round a cracked pillar runs between the third tile from it and the fourth" {
  set_time_limit(120s)

  // A's forecast rings B, which it would snap, and D is ringed when it's pointed at.
  (button, ringed) =
    each(("Knock out pillar A", spot(33, 9)), ("Knock out cracked pillar D", spot(36, 10)))
  (width, height) = each((1280, 800), (700, 1400))
  cave = levels.load(7).start.cave
  tab = open_cave("Hairline")
  tab.resize(width, height)
  wait(400ms)

  (east, south_east) = (grid.steps[0], grid.steps[1])
  borders = [(east, 2), (east, 3), (east, 4), (south_east, 2), (south_east, 3), (south_east, 4)]
  unmarked = borders.map(((step, steps)) => red_past(tab, cave, ringed, step, steps))
  tab.hover(button)
  wait(400ms)
  for i, (step, steps) in borders {
    expect (red_past(tab, cave, ringed, step, steps) > unmarked[i] + 25) == (steps == 3)
  }
}

test "a forecast tints the tiles of the first wave, and no others" {
  set_time_limit(120s)
  cave = levels.load(7).start.cave
  tab = open_cave("Hairline")
  wait(400ms)
  hall = cave
    .spots_where(tile => tile.ground == :floor and tile.life == :nothing)
    .filter(it => 18 <= grid.column_of(it) <= 42)
  unmarked = hall.map(it => ground_color(tab, cave, it).r)
  tab.hover("Knock out pillar A")
  wait(400ms)

  var tinted = List<Spot>()
  for i, at in hall {
    if ground_color(tab, cave, at).r > unmarked[i] + 30 { tinted.push(at) }
  }

  // The pillar's own tile and a fern's make up the 14. The two later waves aren't given away.
  expect tinted
    == [
      (22, 6), (24, 6), (28, 6), (21, 7), (23, 7), (27, 7), (29, 7), (24, 8), (26, 8), (28, 8),
      (25, 9), (27, 9),
    ].map(((column, row)) => spot(column, row))
}

test "a forecast marks a roost in red if its roof would fall" {
  cave = levels.load(1).start.cave
  tab = open_cave("First Light")
  wait(400ms)
  unmarked = ground_color(tab, cave, spot(23, 9))
  tab.hover("Knock out pillar A")
  wait(400ms)
  marked = ground_color(tab, cave, spot(23, 9))
  expect marked.r - marked.b > unmarked.r - unmarked.b + 50 and marked.g < marked.r - 40
}
