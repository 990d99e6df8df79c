// Every edit that can be made to a draft, and what Undo remembers of each.
import ../rules/grid { Spot }
import ./draft { Brush, Draft, Name, StrikesAllowed }

// To add an edit, add a case. `apply` says what it does, and `step_back` how it's undone.
pub type Edit =
  | paint(Brush, List<Spot>)
  | rename(Name)
  | allow_strikes(StrikesAllowed)
  | copy_in(Draft)
  | clear
  | let_fall
  | undo

// What Undo goes back to.
type Step = tiles(Draft) | everything(Draft)

// Only a Copy's Undo touches the name and the strikes.
fn step_back(wanted: Edit, before: Draft) -> Step? {
  match wanted {
    :clear | :let_fall => :tiles(before)
    :copy_in(_) => :everything(before)
    :rename(_) | :allow_strikes(_) | :undo => none
    :paint(_, _) => none  // It's the whole stroke that has a step.
  }
}

// The paint since the last press. However long it is, one Undo takes it back.
data Stroke { has_step: Bool = false, was_refused_a_pillar: Bool = false }

// Any other edit ends the stroke, so paint that follows it is a new one.
pub type History { steps: List<Step> = [], stroke: Stroke? = none }

pub fn History.new() -> History { History {} }

pub fn History.can_undo(self) -> Bool { not @steps.is_empty() }

pub fn History.was_refused_a_pillar(self) -> Bool { @stroke?.was_refused_a_pillar else false }

pub fn History.begin_stroke(edit self) { @stroke = Stroke {} }

// Returns the edited draft, or none if there was nothing to do.
pub fn History.apply(edit self, before: Draft, wanted: Edit) -> Draft? {
  var after = copy before
  match wanted {
    :paint(brush, spots) => return @extend_stroke(before, brush, spots)
    :rename(name) => after.name = name
    :allow_strikes(count) => after.strikes_allowed = count
    :copy_in(other) => after = other
    :clear => after.clear()
    :let_fall => after = before.after_fall()
    :undo => match try @steps.pop() {
      :tiles(earlier) => after.take_tiles(earlier)
      :everything(earlier) => after = earlier
    }
  }

  if step_back(wanted, before) is some(step) {
    if after == before { return none }
    @steps.push(step)
  }

  @stroke = none
  after
}

fn History.extend_stroke(edit self, before: Draft, brush: Brush, spots: [Spot]) -> Draft? {
  var after = copy before, stroke = @stroke.take() else Stroke {}
  for spot in spots {
    after.paint(spot, brush) catch refusal {
      if refusal == :too_many_pillars { stroke.was_refused_a_pillar = true }
    }
  }

  has_changed = after != before
  if has_changed and not stroke.has_step {
    @steps.push(:tiles(before))
    stroke.has_step = true
  }

  @stroke = stroke
  if has_changed { after } else { none }
}
