import crc
import ./rules/sample_caves { pillar_of }

fn strike_each(edit attempt: Attempt, letters: Str) {
  for letter in letters.bytes {
    _ = attempt.strike(pillar_of(attempt.level.start.cave, letter))
  }
}

test "rewinding gives the attempt as it was after that many strikes" {
  count = each(0..=4)
  var earlier = Attempt.charted(12), later = Attempt.charted(12)
  strike_each(edit earlier, "ACGE"[..count])
  strike_each(edit later, "ACGE")
  later.rewind(count)
  expect later == earlier and later.game.strikes_left == 4 - count
}

test "a strike that's refused isn't counted" {
  var attempt = Attempt.charted(12)
  strike_each(edit attempt, "A")

  // F is cracked, and snapped when A fell.
  expect strike_each(edit attempt, each("A", "F")) fails :not_a_pillar
  expect attempt.strikes.size == 1 and attempt.game.strikes_left == 3
}

fn checksum(origin: Origin) -> u32? {
  cave = (try Attempt.begin(origin)).game.cave
  tiles = cave.tiles.map(it => "{it.ground.name} {it.life.name} {it.thickness} {it.rubble}")
  crc.crc32(0, tiles.join(",").bytes)
}

// If a chart or the generator has to change, change the keys in progress.stet too. Otherwise a
// player's strikes would come back in a different cave.
test "a number or a seed gives the same cave as when it was saved" {
  charted = List.filled_by(12, i => checksum(:charted(i + 1)) else panic("no cave"))
  found = [0, 1, 6, 7, 673115].map(seed => checksum(:wild(seed)) else panic("no cave"))
  expect charted == [
    701765992, 3634471546, 1692951718, 1726147920, 2148159627, 926051612, 2525403226, 645576986,
    2562964325, 1057892439, 2891551560, 192407943,
  ]
  expect found == [3339376607, 1307169129, 4237743883, 1790614696, 166663290]
}
