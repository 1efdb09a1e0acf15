import test_tabs { css, open_tab, wait }
import ../helpers { shown }

with test_tabs

test "the previews open on the first keyframe" {
  tab = open_tab("/")
  expect shown(tab) == ("200 3600 5600 3150", "1034.063 3600 1771.875 3150")
  expect tab.texts(css("figcaption"))
    == ["Wide 5600 × 3150 at 200, 3600", "Tall 1772 × 3150 at 1034, 3600"]
}

test "playing keeps time, pauses, stops at the end and then starts over" {
  set_time_limit(120s)
  tab = open_tab("/")
  tab.set_frame_rate(10)
  tab.click("Play")
  wait(4500ms)
  tab.click("Pause")
  wait(5s)
  expect shown(tab).0 == "6300 420 4000 2250"
  tab.click("Play")
  wait(21s)
  expect tab.texts(css(".clock")) == ["23.97 s frame 719"]
  tab.click("Play")
  wait(500ms)
  expect shown(tab).0 == "200 3600 5600 3150"
}

test "playing goes on past the hold of a keyframe whose slider was just used" {
  tab = open_tab("/")
  tab.set_frame_rate(10)
  tab.press_in("Tall: more room", "right")
  tab.press("space")
  wait(4500ms)
  expect shown(tab).0 == "6300 420 4000 2250"
}

test "wherever the focus is, Space plays until someone goes to a field" {
  tab = open_tab("/")
  tab.set_frame_rate(10)
  control =
    each("Delete", "Tall: left or right", "Add a keyframe here", "Keyframe 1", "Widen", "Zoom in")
  if control == "Add a keyframe here" { tab.click("Delete") }
  tab.press_in(control, "space")
  wait(8s)
  expect tab.is_visible("Pause") and shown(tab).0 == "4500 2800 6880 3870"
  tab.focus("Width")
  wait(2s)
  expect tab.is_visible("Play") and tab.is_focused("Width")
}
