// For a list whose rows come and go under the pointer.
import browser

// A tap that's this soon after the last, and this near it, is the second half of a double tap.
const double_tap_time = 500ms
const double_tap_pixels = 20.0

data Tap { x: F64, y: F64, time: MonotonicTime }

// The button that the latest press may click, and where and when that was if it was a tap.
var pressed: Element? = none
var latest_tap: Tap? = none

// A tap's click goes to whatever is under the finger when it lifts, and a double click's second to
// whatever has taken the first one's place. This lets neither through. Each row also needs a key
// that says what it is, so that a button which is held down can't become another row's.
pub fn click_only_what_was_pressed(list: HTMLElement) {
  window.on_pointerdown(event => note_press(event), capture: true)
  list.on_click(event => if not is_meant(event) { event.stop_propagation() }, capture: true)
}

fn note_press(event: browser.PointerEvent) {
  @pressed = event.target?.as<Element>()?.closest("button")
  earlier = @latest_tap.take()

  // The browser counts a mouse's clicks, but not always a finger's.
  if event.pointer_type == "mouse" { return }
  tap = Tap { x: event.client_x, y: event.client_y, time: Clock.monotonic() }
  if earlier is some(first) and is_double(first, tap) { @pressed = none }
  @latest_tap = tap
}

fn is_double(first: Tap, second: Tap) -> Bool {
  second.time - first.time < double_tap_time
    and max((second.x - first.x).abs(), (second.y - first.y).abs()) < double_tap_pixels
}

// `detail` is the number of clicks in a row, which is 0 for a key.
fn is_meant(click: browser.PointerEvent) -> Bool {
  if click.detail == 0 { return true }
  click.detail == 1 and @pressed is some(button) and button.contains(click.target?.as<Node>())
}
