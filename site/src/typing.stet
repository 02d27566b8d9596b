// A field is saved when it loses the focus. This covers the times when the browser doesn't take it.

const fields = "main input, main textarea"

fn focused_field() -> Int? {
  Window.find(fields, "type").find_where(((_, has_focus)) => has_focus)
}

// Saves the field that's being typed in, if there is one, by leaving it.
pub fn finish() {
  if focused_field() is not none { Window.focus("content") }
}

// A page that's out of sight may be closed without warning. If it isn't, the typing can go on.
task finish_when_hidden {
  loop {
    await Window.wait_for(["visibilitychange", "pagehide"])
    field = focused_field() else continue
    finish()
    await next_draw()
    Window.focus_match(fields, field)
  }
}
