import test_tabs { wait }
import ../caves/levels
import ../driver { color_of, ground_color, is_rust, knock_out, open_cave, open_game }
import ../rules/sample_caves { spot }

with test_tabs

test "slabs that would make tall heaps are rust-colored, and so are the heaps" {
  tab = open_cave("The Long Gallery")
  cave = levels.load(10).start.cave
  wait(400ms)

  // These are 3 thick, 2 thick over old rubble, and 2 thick over bare floor.
  expect is_rust(ground_color(tab, cave, spot(36, 6)))
    and is_rust(ground_color(tab, cave, spot(35, 11)))
  expect not is_rust(ground_color(tab, cave, spot(32, 6)))
  knock_out(tab, "F")
  expect is_rust(ground_color(tab, cave, spot(36, 6)))
  expect not is_rust(ground_color(tab, cave, spot(32, 6)))
}

test "a tile is drawn dark just if it would stand with no pillars at all" {
  tab = open_game()
  cave = levels.load(1).start.cave
  var bare = copy cave
  for pillar in cave.pillars() { bare.tiles[pillar].ground = :floor }

  // These rows cross the hall, clear of the old skylight's glow.
  for spot in cave.spots_where(tile => tile.ground == :floor and tile.life == :nothing) {
    if not (9 <= grid.row_of(spot) <= 11) { continue }
    is_dark = color_of(tab, cave, spot).b < 65
    expect is_dark == not support.is_loose(bare, spot)
  }
}
