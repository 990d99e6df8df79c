import ../rules/sample_caves { spot }
import ./sample_drafts { charted, scribbled }

// Makes each edit in turn, as the page would.
fn after_edits(edit history: History, take draft: Draft, edits: [Edit]) -> Draft {
  for wanted in edits { draft = history.apply(draft, wanted) else draft }
  draft
}

fn fern_at(column: Int) -> Edit { :paint(:fern, [spot(column, 17)]) }

test "an edit in mid-stroke splits the stroke, unless it had nothing to do" {
  (between, is_split) = each(
    (Edit.rename("First Light"), true),
    (Edit.allow_strikes(1), true),
    (Edit.let_fall, false),
    (fern_at(5), false),
  )
  var history = History()
  history.begin_stroke()
  undone = after_edits(edit history, charted(1), [fern_at(5), between, fern_at(7), :undo])
  expect undone == if is_split { scribbled(1, [(spot(5, 17), :fern)]) } else { charted(1) }
  expect history.can_undo() == is_split
}

test "a refused pillar is remembered until the next stroke, or an edit that does something" {
  var history = History()
  eleventh = Edit.paint(:pillar, [spot(4, 2)])
  for ends_by_stroke in [true, false] {
    kept =
      after_edits(edit history, charted(12), [eleventh, :undo, :let_fall, :copy_in(charted(12))])
    expect kept == charted(12) and history.was_refused_a_pillar() and not history.can_undo()
    if ends_by_stroke { history.begin_stroke() } else { _ = history.apply(kept, :rename("Mine")) }
    expect not history.was_refused_a_pillar()
  }
}
