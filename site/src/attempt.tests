fn strike_each(edit attempt: Attempt, letters: Str) {
  pillars = attempt.level.start.cave.pillars()
  for letter in letters.bytes { _ = attempt.strike(pillars[letter - 'A']) }
}

test "rewinding gives the attempt as it was after that many strikes" {
  count = each(0..=4)
  var earlier = Attempt.charted(12), later = Attempt.charted(12)
  strike_each(edit earlier, "ACGE"[..count])
  strike_each(edit later, "ACGE")
  later.rewind(count)
  expect later == earlier and later.game.strikes_left == 4 - count
}

test "a strike that's refused isn't counted" {
  var attempt = Attempt.charted(12)
  strike_each(edit attempt, "A")

  // F is cracked, and snapped when A fell.
  expect strike_each(edit attempt, each("A", "F")) fails :not_a_pillar
  expect attempt.strikes.size == 1 and attempt.game.strikes_left == 3
}
