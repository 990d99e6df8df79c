// The sentences that describe the cave.
import ./rules/cave { Cave }
import ./rules/collapse

// What a strike did, from the stages that it went through.
pub fn report(letter: Str, stages: [Cave]) -> Text {
  waves = stages.size - 1
  if waves == 0 { return "Pillar {letter} is out, and the roof held." }
  change = collapse.change_between(stages[0], stages[waves])
  var text = "Pillar {letter} is out. {change.fallen.size.with_noun("tile", "tiles")} fell"
  if waves > 1 { text.add(" in {waves} waves") }
  if not change.heaps.is_empty() {
    text.add(", making {change.heaps.size.with_noun("tall heap", "tall heaps")}")
  }

  text + "."
}
