// Whether a stylus or the mouse was used last.
import browser

// Chromium has the mouse enter and leave whatever is drawn under a stylus, though it never moves.
pub var is_stylus_latest = false

task follow_pointers {
  document.on_pointerdown(event => note(event.pointer_type))
  document.on_pointermove(event => note(event.pointer_type))
}

fn note(kind: Str) {
  if kind != "touch" { @is_stylus_latest = kind == "pen" }
}
