// The player's one draft, as the browser keeps it. Nothing here changes the attempt.
import storage
import ./making/code
import ./making/draft { Draft }
import ./making/history { Edit, History }
import ./play

live saved =
  storage.slot("skylights-draft", "", shows_notice: false, on.outside_change: follow_other_tab())

pub live draft = code.read(@saved.value) else cave_in_play()
pub live is_unsaved = @saved.has_failed

// This counts the draft's changes, even those that bring it back to what it was.
pub var revision = 0

var history = History()
pub live can_undo = @history.can_undo()
pub live was_refused_a_pillar = @history.was_refused_a_pillar()

// Every edit comes through here.
pub fn apply(wanted: Edit) {
  if @history.apply(@draft, wanted) is some(edited) { save(edited) }
}

pub fn begin_stroke() { @history.begin_stroke() }

pub fn cave_in_play() -> Draft {
  start = play.level.start
  Draft.of(play.level.name, start.strikes_allowed, start.cave)
    else panic("every cave keeps the limits")
}

// Until a draft has been saved, it follows the cave in play.
pub fn save_first_draft() {
  if code.read(@saved.value) is none { save(cave_in_play()) }
}

fn save(next: Draft) {
  @saved.set(code.write(next))
  @revision += 1
}

// Undo mustn't erase another tab's work.
fn follow_other_tab() {
  @history = History()
  @revision += 1
}
