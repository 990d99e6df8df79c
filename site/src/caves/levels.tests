import ../rules/solver
import ../rules/support

// A separate implementation of the rules found these. The pillars are lettered in reading order.
const answers = ["B", "AB", "AB", "BC", "DC", "EDC", "A", "DE", "FDA", "FBG", "CADF", "ACGE"]

// Every order of strikes that wins, by brute force.
fn wins(level: Level, game: Game, so_far: Str) -> List<Text> {
  if game.outcome() == :won { return [so_far] }
  var found = List<Text>()
  for pillar in game.cave.pillars() {
    next = solver.after_strike(game, pillar) else continue
    found.append(wins(level, next, so_far + level.letter_of(pillar)))
  }

  found
}

test "each cave has one answer, which takes every strike" {
  set_time_limit(120s)
  number = each(1..=count)
  level = load(number)
  answer = answers[number - 1]
  expect answer.size == level.start.strikes_allowed

  // The second cave comes before heaps, so its two strikes can go in either order.
  expected: List<Text> = if number == 2 {
    [answer, "{Char(answer[1])}{Char(answer[0])}"]
  } else {
    [answer]
  }

  expect wins(level, level.start, "") == expected.sorted()
}

test "each cave has ferns and bats, and no fern can be buried under a tall heap" {
  cave = load(each(1..=count)).start.cave
  expect cave.ferns().size >= 2 and cave.roosts().size >= 1
  expect cave.ferns().all(it => cave.tiles[it].rubble + cave.tiles[it].thickness < 3)
}

test "the tiles that are drawn dark are those that would stand with no pillars at all" {
  var cave = load(each(1..=count)).start.cave
  for pillar in cave.pillars() { cave.tiles[pillar].ground = :floor }
  for spot in cave.spots_where(tile => tile.has_roof()) {
    expect support.is_held_by_a_wall(cave, spot) == not support.is_loose(cave, spot)
  }
}
