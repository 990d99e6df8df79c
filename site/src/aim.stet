// The tile that the pointer, a finger or the arrow keys have picked out, on the canvas that shows.
import ./cursor { Arrow }
import ./editor
import ./maker
import ./making/draft { whole_grid }
import ./play
import ./rules/grid { Spot }
import ./survey

// Each canvas has its own, so the cave's is still picked after a visit to the maker.
var in_cave: Spot? = none
var in_draft: Spot? = none
pub live spot = if maker.is_open { @in_draft } else { @in_cave }

// Whatever isn't rock in this can be picked.
live field = if maker.is_open { whole_grid } else { play.game.cave }

// There's nothing to measure while the roof is on the move.
pub live findings = if maker.is_open {
  @in_draft.map(it => survey.of_draft(editor.draft.cave, it))
} else if play.is_collapsing {
  none
} else {
  @in_cave.map(it => survey.of(play.game, it))
}

// The same spot in another cave may be solid rock.
task forget_on_leaving_a_cave {
  restart on play.level

  @in_cave = none
}

task forget_on_leaving_the_maker {
  run while not maker.is_open

  @in_draft = none
}

fn pick(spot: Spot?) {
  if maker.is_open { @in_draft = spot } else { @in_cave = spot }
}

pub fn point_at(target: Spot?) {
  pick(if target is some(it) and @field.tiles[it].ground != :wall { it } else { none })
}

// A hint can come just after the maker has opened, and is still about the cave in play.
pub fn point_out_hint(pillar: Spot?) { @in_cave = pillar }

pub fn nudge(arrow: Arrow) {
  from = @spot else return pick(first_pick())
  next = cursor.step(@field, from, arrow)
  may_cross_rock = play.is_made and not maker.is_open
  pick(if next == from and may_cross_rock { cursor.leap(@field, from, arrow) } else { next })
}

// The first press of an arrow picks the first pillar, or the middle of a draft that has none.
fn first_pick() -> Spot? {
  if not maker.is_open { return play.level.start.cave.pillars().first() }
  editor.draft.cave.pillars().first() else grid.spot_count / 2
}

pub fn is_finger_or_pen(event: PointerEvent) -> Bool { event.touch or event.pen }

// A finger or a pen leaves as soon as it's lifted, and what it touched should stay picked.
pub fn leave(event: PointerEvent) {
  if not is_finger_or_pen(event) { pick(none) }
}
