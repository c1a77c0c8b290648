// Keeping the throw that's looked back at in view in the list.
import browser
import ./looking

task follow_throw {
  restart on looking.place

  // Back in the game, the list begins with the latest throw again.
  if not looking.is_on { return Window.scroll("diary", 0, 0) }
  await next_draw()
  show_current()
}

// A mark can be taller than "Thinking…", and so push the throw over the list's edge. One that has
// been scrolled right away from is left there.
task follow_marks {
  run while looking.is_on
  restart on looking.marks_arrived

  await next_draw()
  (list, row) = current_row() else return
  (frame, box) = (list.get_bounding_client_rect(), row.get_bounding_client_rect())
  if box.top < frame.bottom and box.bottom > frame.top { show_current() }
}

// The list has whatever room is left, which changes with the window and with what's above it.
task follow_room {
  run while looking.is_on

  await next_draw()
  ResizeObserver(_ => show_current()).observe(document.element("ol#diary"))
  await until not looking.is_on
}

fn current_row() -> (Element, Element)? {
  list = try document.query_selector("ol#diary")
  (list, try list.query_selector("[aria-current=true]"))
}

// `Window.scroll_into_view` would scroll the panel or a stacked page too, and so move Next.
fn show_current() {
  (list, row) = current_row() else return
  (frame, box) = (list.get_bounding_client_rect(), row.get_bounding_client_rect())
  (to_top, to_bottom) = ((box.top - frame.top).floor(), (box.bottom - frame.bottom).ceil())
  list.scroll_top = list.scroll_top + min(to_top, max(to_bottom, 0.0))
}
