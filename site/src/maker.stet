// The draft, and what the player can do to it. Nothing here changes the attempt.
import storage
import worker
import ./making/code
import ./making/draft { Draft, Name, Brush, StrikesAllowed }
import ./making/verdict as verdicts { Search }
import ./play
import ./rules/grid { Spot }

// What Undo goes back to. Only a Copy changes the name and the strikes, so only its Undo does.
type Step = tiles(Draft) | everything(Draft)

live saved = storage.slot("skylights-draft", "", shows_notice: false, on.outside_change: forget())
pub live draft = code.read(@saved.value) else cave_in_play()
pub live is_unsaved = @saved.has_failed

pub var is_open = false

// With no brush, a press only looks.
pub var brush: Brush? = :floor

// Why the last stroke left something out.
pub var refusal = ""

var steps: List<Step> = []
var has_stroke_a_step = false
pub live can_undo = not @steps.is_empty()

var searched: Search? = none
var wants_answer = false

// There's no verdict while a search runs.
pub live verdict = verdicts.known(@draft, @searched)
pub live has_loose_roof = @verdict is some(:unsupported(_))
pub live has_answer = @verdict is some(:winnable(_, _))

pub live answer = if @wants_answer and @verdict is some(:winnable(_, shortest)) {
  some(shortest)
} else {
  none
}

// A search can take a second or more, so it runs in a worker, and waits for a pause in a drag.
task search {
  run while @is_open and @verdict is none
  restart on @draft.cave, @draft.strikes_allowed

  await sleep(100ms)
  subject = @draft

  // A worker can't start if the page has gone offline.
  @searched = await worker.run(() => verdicts.search(subject)) else verdicts.search(subject)
}

pub fn show_answer() { @wants_answer = true }

fn cave_in_play() -> Draft {
  start = play.level.start
  Draft.of(play.level.name, start.strikes_allowed, start.cave)
    else panic("every cave keeps the limits")
}

// A button that calls this has to be a GuardedButton, or a double click on it would paint.
pub fn open() {
  if code.read(@saved.value) is none { keep(cave_in_play()) }
  @is_open = true
  Window.focus("draft")
}

pub fn close() {
  if not @is_open { return }
  @is_open = false
  Window.focus("cave")
}

pub fn choose(brush: Brush?) { @brush = brush }

pub fn begin_stroke() {
  @has_stroke_a_step = false
  @refusal = ""
}

pub fn extend_stroke(spots: [Spot]) {
  chosen = @brush else return
  var next = copy @draft
  for at in spots {
    next.paint(at, chosen) catch refused {
      if refused == :too_many_pillars { @refusal = "A cave can have ten pillars at most." }
    }
  }

  if next == @draft { return }
  if not @has_stroke_a_step { @steps.push(:tiles(@draft)) }
  @has_stroke_a_step = true
  keep(next)
}

pub fn rename(name: Name) {
  var next = copy @draft
  next.name = name
  change(next)
}

pub fn set_strikes_allowed(count: StrikesAllowed) {
  var next = copy @draft
  next.strikes_allowed = count
  change(next)
}

pub fn copy_cave_in_play() { take_step(:everything(@draft), cave_in_play()) }

pub fn clear() {
  var next = copy @draft
  next.clear()
  take_step(:tiles(@draft), next)
}

pub fn let_roof_fall() { take_step(:tiles(@draft), @draft.after_fall()) }

fn take_step(take step: Step, next: Draft) {
  if next == @draft { return }
  @steps.push(step)
  change(next)
}

pub fn undo() {
  var next = copy @draft
  match @steps.pop() else return {
    :tiles(earlier) => next.take_tiles(earlier)
    :everything(earlier) => next = earlier
  }

  change(next)
}

// Makes any change but a stroke's. If a stroke goes on after it, that's a new one.
fn change(next: Draft) {
  begin_stroke()
  keep(next)
}

fn keep(next: Draft) {
  @saved.set(code.write(next))
  @wants_answer = false
}

// Another tab has changed the draft, and Undo mustn't erase its work.
fn forget() {
  @steps.clear()
  @wants_answer = false
  begin_stroke()
}
