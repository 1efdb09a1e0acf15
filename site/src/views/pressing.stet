// For a list whose rows come and go under the pointer.
import browser

// A tap that's this soon after the last, and this near it, is the second half of a double tap.
const double_tap_time = 500ms
const double_tap_pixels = 20.0

// `button` is the one that it may click.
data Press { button: Element?, x: F64, y: F64, time: MonotonicTime }

var latest: Press? = none

// A tap's click goes to whatever is under the finger when it lifts, and a double click's second to
// whatever has taken the first one's place. This lets neither through. Each row also needs a key that
// says what it is, so that a button which is held down can't become another row's.
pub fn click_only_what_was_pressed(list: HTMLElement) {
  window.on_pointerdown(event => note_press(event), capture: true)
  list.on_click(event => if not is_meant(event) { event.stop_propagation() }, capture: true)
}

fn note_press(event: browser.PointerEvent) {
  (x, y, time) = (event.client_x, event.client_y, Clock.monotonic())

  // The browser counts a mouse's clicks, but not always a finger's.
  is_second_tap = event.pointer_type != "mouse"
    and @latest is some(last)
    and time - last.time < double_tap_time
    and max((x - last.x).abs(), (y - last.y).abs()) < double_tap_pixels

  button = if is_second_tap { none } else { event.target?.as<Element>()?.closest("button") }
  @latest = Press { button, x, y, time }
}

// `detail` is the number of clicks in a row, which is 0 for a key.
fn is_meant(click: browser.PointerEvent) -> Bool {
  if click.detail == 0 { return true }
  click.detail == 1 and @latest?.button is some(button) and button.contains(click.target?.as<Node>())
}
