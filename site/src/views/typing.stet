// A field reports what was typed when it loses the focus. But the stage and the timeline act on a
// press before that, and could take the field away, or begin a drag from the plan as it was.
import browser

pub fn enter_before_press_on(surface: HTMLElement) {
  surface.on_pointerdown(_ => leave_field(), capture: true)
}

fn leave_field() {
  if document.query_selector("input:focus") is some(field) { field.blur() }
}
