import test_tabs { BrowserTab, css, open_tab }
import ../helpers { shown }

with test_tabs

// Each drag below changes something here.
fn on_show(tab: BrowserTab) -> List<Text> {
  (wide, tall) = shown(tab)
  [wide, tall] + ["At (s)", "Tall: left or right", "Tall: more room"].map(it => tab.value(it))
}

test "any drag is saved if it's let go, and wholly taken back if it's interrupted" {
  set_time_limit(120s)
  (target, from, to, y) = each(
    (css("#stage"), 4000.0, 5000.0, 5000.0),
    (css("#lanes"), 10.0, 40.0, 40.0),  // The playhead follows, but stays within the first hold.
    (Text("Tall: left or right"), 30.0, 130.0, 8.0),
    (Text("Tall: more room"), 8.0, 100.0, 8.0),
  )

  is_interrupted = each(false, true)
  tab = open_tab("/")
  before = on_show(tab)
  tab.finger_down(target, from, y)
  tab.finger_move(target, to, y)
  during = on_show(tab)
  expect during != before

  if is_interrupted { tab.cancel_touch() } else { tab.finger_up() }
  wanted = if is_interrupted { before } else { during }
  expect on_show(tab) == wanted and tab.is_disabled("Undo") == is_interrupted
  tab.reload()
  tab.click("Keyframe 1")
  expect on_show(tab) == wanted
}
