// Which caves have been finished, which the browser remembers.
import json { Json }
import storage
import ./caves/levels

data Progress { finished: List<Int> = [] }
Progress is Json

live saved = storage.slot("skylights", Progress {})

pub fn is_finished(number: levels.Number) -> Bool { @saved.value.finished.has(number) }

pub fn finish(number: levels.Number) {
  if not is_finished(number) { @saved.change(it => it.finished.push(number)) }
}

// The first cave that's still to do, or else the last one.
pub fn place_to_resume() -> levels.Number {
  for number in 1..=levels.count {
    if not is_finished(number) { return number }
  }

  levels.count
}
