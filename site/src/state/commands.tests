import test_tabs { css, open_tab, role }
import ../helpers { enter, pull, shown }

with test_tabs

test "the keys step through frames and keyframes, and play" {
  tab = open_tab("/")
  for key in ["k", "k", "right", "j", "j", "left"] { tab.press(key) }
  expect tab.texts(css(".clock")) == ["3.97 s frame 119"]
  tab.click("Play")
  tab.press("space")
  expect tab.is_visible("Play")
}

test "adding a keyframe twice adds one, and Delete follows the tool" {
  tab = open_tab("/")
  for key in ["k", "left", "a", "a"] { tab.press(key) }
  expect tab.count(css(".marker")) == 7
  for key in ["delete", "delete"] { tab.press(key) }
  expect tab.count(css(".marker")) == 6
  tab.press("ctrl+z")
  tab.click("Subjects")
  tab.click(role(:button, "Cat"))
  tab.press(each("delete", "backspace"))
  expect tab.count(css(".marker")) == 7 and tab.is_visible("4 subjects")
}

test "Escape or Undo in the middle of a drag takes back just that drag" {
  tab = open_tab("/")
  enter(tab, "Left", "100")
  pull(tab, (4000.0, 5000.0), (4500.0, 5000.0))
  tab.press(each("escape", "ctrl+z"))
  tab.point_at(css("#stage"), 4800.0, 5000.0)
  tab.pointer_up()
  expect shown(tab).0 == "100 3600 5600 3150"
}

test "Undo during a press that has changed nothing takes back the last step" {
  tab = open_tab("/")
  enter(tab, "Left", "100")
  tab.point_at(css("#stage"), 4000.0, 5000.0)
  tab.pointer_down()
  tab.press("ctrl+z")
  expect shown(tab).0 == "200 3600 5600 3150" and tab.is_disabled("Undo")
}

test "fields, sliders and tabs keep their own keys" {
  tab = open_tab("/")
  tab.press_in("Width", "delete")
  tab.press_in("Tall: more room", "right")
  expect tab.value("Tall: more room") == "101"
  tab.press_in(role(:tab, "Camera"), "right")
  expect tab.is_visible("Its stand-in")
  expect tab.texts(css(".clock")) == ["0.00 s frame 0"] and tab.count(css(".marker")) == 6
}
