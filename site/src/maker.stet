// Whether the maker is open, and which brush is chosen in it.
import ./editor
import ./making/draft { Brush }

pub var is_open = false

// With no brush, a press only looks.
pub var brush: Brush? = :floor

// A button that calls this has to be a GuardedButton, or a double click on it would paint.
pub fn open() {
  editor.save_first_draft()
  @is_open = true
  Window.focus("draft")
}

pub fn close() {
  if not @is_open { return }
  @is_open = false
  Window.focus("cave")
}

pub fn choose(brush: Brush?) { @brush = brush }
