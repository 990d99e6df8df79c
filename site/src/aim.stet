// The tile that the pointer, a finger or the arrow keys have picked out.
import ./cursor { Arrow }
import ./play
import ./rules/grid { Spot }
import ./survey

pub var spot: Spot? = none

// There's nothing to measure while the roof is on the move.
pub live findings = if play.is_collapsing {
  none
} else {
  @spot.map(it => survey.of(play.game, it))
}

// The same spot in another cave may be solid rock.
task forget_on_leaving {
  restart on play.level

  @spot = none
}

pub fn point_at(target: Spot?) {
  @spot = if target is some(it) and play.game.cave.tiles[it].ground != :wall { it } else { none }
}

// The first press of an arrow picks the first pillar.
pub fn nudge(arrow: Arrow) {
  from = @spot else {
    @spot = play.level.start.cave.pillars().first()
    return
  }

  @spot = cursor.step(play.game.cave, from, arrow)
  if @spot == from and play.is_made { @spot = cursor.leap(play.game.cave, from, arrow) }
}

pub fn is_finger_or_pen(event: PointerEvent) -> Bool { event.touch or event.pen }

// A finger or a pen leaves as soon as it's lifted, and what it touched should stay picked.
pub fn leave(event: PointerEvent) {
  if not is_finger_or_pen(event) { @spot = none }
}
