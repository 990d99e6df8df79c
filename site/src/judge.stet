// The verdict on the draft, and the search that it may take.
import worker
import ./editor
import ./maker
import ./making/verdict as verdicts { Search }

var searched: Search? = none

// There's no verdict while a search runs.
pub live verdict = verdicts.known(editor.draft, @searched)
pub live has_loose_roof = @verdict is some(:unsupported(_))
pub live has_answer = @verdict is some(:winnable(_, _))

// An answer shows until the draft next changes.
var revision_to_answer: Int? = none

pub live answer = match @verdict {
  some(:winnable(_, shortest)) if @revision_to_answer == editor.revision => some(shortest)
  else => none
}

pub fn show_answer() { @revision_to_answer = editor.revision }

// A search can take a second or more, so it runs in a worker, and waits for a pause in a drag.
task search {
  run while maker.is_open and @verdict is none
  restart on editor.draft.cave, editor.draft.strikes_allowed

  await sleep(100ms)
  subject = editor.draft

  // A worker can't start if the page has gone offline.
  @searched = await worker.run(() => verdicts.search(subject)) else verdicts.search(subject)
}
