import ./caves/levels
import ./rules/sample_caves { hall, spot }

test "two presses down go straight down, and a wall stops the cursor" {
  below = step(hall(), spot(15, 5), :down)
  expect step(hall(), below, :down) == spot(15, 7)
  expect step(hall(), spot(15, 7), :down) == spot(15, 7)
  expect step(hall(), spot(15, 5), Arrow.down.on_grid(true)) == spot(17, 5)
}

test "the arrows reach every tile of every cave" {
  cave = levels.load(each(1..=levels.count)).start.cave
  var reached: List<Spot> = [cave.pillars()[0]], explored = 0
  while explored < reached.size {
    for arrow in Arrow.all {
      next = step(cave, reached[explored], arrow)
      if not reached.has(next) { reached.push(next) }
    }

    explored += 1
  }

  expect reached.sorted() == cave.spots_where(tile => tile.ground != :wall)
}

test "leaps reach every tile of a cave that's in pieces" (dug: List<Spot>, is_turned: Bool) {
  var cave = Cave.solid_rock()
  for at in dug { cave.tiles[at].ground = :floor }
  var reached: List<Spot> = [dug.first() else return], explored = 0
  while explored < reached.size {
    for arrow in Arrow.all {
      next = leap(cave, reached[explored], arrow.on_grid(is_turned))
      if not reached.has(next) { reached.push(next) }
    }

    explored += 1
  }

  expect reached.sorted() == cave.spots_where(tile => tile.ground != :wall)
}
