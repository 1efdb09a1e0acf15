import json
import test_tabs { BrowserTab, css, open_tab }
import ../helpers { open_saved, shown }
import ../rules/sample

with test_tabs

// Each drag below changes something here.
fn on_show(tab: BrowserTab) -> List<Text> {
  (wide, tall) = shown(tab)
  [wide, tall] + ["At (s)", "Tall: left or right", "Tall: more room"].map(it => tab.value(it))
}

test "any drag is saved if it's let go, and wholly taken back if it's interrupted" {
  set_time_limit(120s)
  (target, from, to, y) = each(
    (css("#stage"), 4000.0, 5000.0, 5000.0),
    (css("#lanes"), 10.0, 40.0, 40.0),  // The playhead follows, but stays within the first hold.
    (Text("Tall: left or right"), 30.0, 130.0, 8.0),
    (Text("Tall: more room"), 8.0, 100.0, 8.0),
  )

  is_interrupted = each(false, true)
  tab = open_tab("/")
  before = on_show(tab)
  tab.finger_down(target, from, y)
  tab.finger_move(target, to, y)
  during = on_show(tab)
  expect during != before

  if is_interrupted { tab.cancel_touch() } else { tab.finger_up() }
  wanted = if is_interrupted { before } else { during }
  expect on_show(tab) == wanted and tab.is_disabled("Undo") == is_interrupted
  tab.reload()
  tab.click("Keyframe 1")
  expect on_show(tab) == wanted
}

test "a click that slips changes nothing, on anything that can be dragged" {
  set_time_limit(120s)

  // In the longest video, one pixel of the timeline is several frames.
  var long = sample.harbor()
  long.timeline = long.timeline.with_length(9000) else panic("that's five minutes")
  long.timeline.slide(5, 4000)
  tab = open_saved(json.encode(long))
  for tool in ["Artwork", "Subjects", "Camera"] {
    tab.click(tool)
    for part in [".marker:last-child button", ".marker:last-child .hold-end", "#stage"] {
      box = tab.bounding_box(css(part))
      (x, y) = (box.x + box.width / 2.0, box.y + box.height / 2.0)
      for slip in [-2.0, 2.0] {
        tab.point_at(css("main"), x, y)
        tab.pointer_down()
        tab.point_at(css("main"), x + slip, y + 1.0)
        tab.pointer_up()
        expect (part, tab.is_disabled("Undo")) == (part, true)
      }
    }
  }
}
