// What the browser remembers of play: the finished caves, the attempt that changed last, and the
// latest wild cave.
import json { Json }
import storage
import ./attempt { Attempt, Kept }
import ./caves/levels
import ./caves/wild { Seed }

const attempt_key = "skylights-attempt"

data Progress { finished: List<Int> = [] }
Progress is Json

live saved = storage.slot("skylights", Progress {})

// A notice that these couldn't be saved would cover a phone's survey after every strike.
live kept = storage.slot<Kept?>(attempt_key, none, shows_notice: false)
live wild_seed = storage.slot<Seed?>("skylights-wild", none, shows_notice: false)

pub live latest_wild = if @wild_seed.value is some(it) { Attempt.begin(:wild(it)) } else { none }

pub fn is_finished(number: levels.Number) -> Bool { @saved.value.finished.has(number) }

pub fn finish(number: levels.Number) {
  if not is_finished(number) { @saved.change(it => it.finished.push(number)) }
}

pub fn keep_wild(seed: Seed) { @wild_seed.set(seed) }

pub fn keep(attempt: Attempt) {
  @kept.set(attempt.kept())

  // What's still stored isn't the attempt as the player will leave it, so it mustn't come back.
  if @kept.has_failed { _ = Storage.set(:local, attempt_key, none) }
}

pub fn place_to_resume() -> Attempt {
  if @kept.value is some(stored) and Attempt.resume(stored) is some(attempt) { return attempt }
  Attempt.charted(first_unfinished())
}

// The first cave that's still to do, or else the last one.
fn first_unfinished() -> levels.Number {
  for number in 1..=levels.count {
    if not is_finished(number) { return number }
  }

  levels.count
}
