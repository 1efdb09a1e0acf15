// A field reports what was typed when it loses the focus. But some things act on a press before
// that, and could take the field away, or begin a drag from the plan as it was.
import browser

// For the stage, the timeline and the sliders.
pub fn enter_before_press_on(surface: HTMLElement) {
  surface.on_pointerdown(
    _ => if focused_field() is some(field) and not surface.contains(field) { field.blur() },
    capture: true,
  )
}

// A press outside a popover closes it. This has to hear that first, so it listens from the start.
pub fn enter_before_popovers_close() {
  window.on_pointerdown(event => {
    field = focused_field() else return
    popover = field.closest(".floating-panel") else return
    if not popover.contains(event.target?.as<Node>()) { field.blur() }
  }, capture: true)
}

fn focused_field() -> HTMLElement? { document.query_selector("input:focus")?.as<HTMLElement>() }
