import test_tabs { css, open_tab }
import ../helpers { drag, enter, outline, pull, rounded, scrub_to, shown }

with test_tabs

test "the stage outlines the frames that the previews show, and names the subjects" {
  tab = open_tab("/")
  expect (outline(tab, ".frame.is-wide"), outline(tab, ".frame.is-tall")) == shown(tab)
  expect tab.texts(css(".subject-name")) == ["Lighthouse", "Balloon", "Train", "Cat", "Whale"]
  expect tab.count(css(".framing")) == 6
  expect tab.attribute(css(".trail"), "d")?.starts_with("M3000 5175h0") == true
}

test "the route's dots and outlines each lie on an edge of another color" {
  tab = open_tab("/")
  expect tab.attribute(css(".trail-edge"), "d") == tab.attribute(css(".trail"), "d")
  edges = tab.bounding_boxes(css(".framing-edge"))
  expect edges.size == 6
  for index, box in tab.bounding_boxes(css(".framing")) { expect edges[index] == box }
}

test "a dragged frame stops at the artwork's edge, and where it would lose its subject" {
  tab = open_tab("/")
  pull(tab, (4000.0, 5000.0), (500.0, 5100.0))
  expect rounded(shown(tab).0) == [0, 3700, 5600, 3150]
  tab.point_at(css("#stage"), 17_000.0, 9000.0)
  tab.pointer_up()
  expect shown(tab).0 == "1500 3820 5600 3150"
  tab.click("Undo")
  expect shown(tab).0 == "200 3600 5600 3150"
}

test "a corner resizes the frame, and a drag outside it draws a new one" {
  tab = open_tab("/")
  tab.click("Keyframe 6")
  drag(tab, (17_520.0, 9585.0), (8480.0, 3000.0))
  expect rounded(shown(tab).0) == [480, 0, 8000, 4500]
  drag(tab, (16_000.0, 8000.0), (12_800.0, 7000.0))
  expect rounded(shown(tab).0) == [12_800, 6200, 3200, 1800] and tab.count(css(".marker")) == 6
}

test "a drag between keyframes adds one, but a click only goes to one" {
  tab = open_tab("/")
  scrub_to(tab, 75)
  drag(tab, (16_000.0, 9000.0), (14_400.0, 8500.0))
  expect tab.texts(css(".marker.current button")) == ["2"] and tab.count(css(".marker")) == 7
  drag(tab, (14_500.0, 6000.0), (14_500.0, 6000.0))
  expect shown(tab).0 == "12700 5200 2400 1350" and tab.count(css(".marker")) == 7
}

test "a keyframe that's made by a drag holds the kept subject only while that's in its frame" {
  tab = open_tab("/")
  enter(tab, "At (s)", "2")
  scrub_to(tab, 15)
  drag(tab, (4000.0, 5000.0), (4500.0, 5000.0))
  expect rounded(shown(tab).0) == [700, 3600, 5600, 3150]
  expect rounded(shown(tab).1) == [1034, 3600, 1772, 3150]
  expect tab.texts(css(".current .held-name")) == ["Lighthouse"]
  tab.click("Undo")
  drag(tab, (4000.0, 5000.0), (10_000.0, 5000.0))
  expect rounded(shown(tab).0) == [6200, 3600, 5600, 3150]
  expect rounded(shown(tab).1) == [8114, 3600, 1772, 3150]
  expect tab.value("Keep in view") == ""
}

test "a drag follows the pointer on a magnified stage" {
  tab = open_tab("/")
  tab.click("Keyframe 3")
  tab.click("Zoom in")
  expect tab.attribute(css("#stage"), "viewBox") == "4230 2208 9540 5184"
  tab.scroll_by(css("#stage"), 60.0, 30.0)
  drag(tab, (8000.0, 5000.0), (8300.0, 4000.0))
  expect rounded(shown(tab).0) == [4800, 1800, 6880, 3870]
}

test "a second finger drops the edit and magnifies the stage" {
  tab = open_tab("/")
  before = tab.attribute(css("#stage"), "viewBox")
  tab.finger_down(css("#stage"), 4000.0, 5000.0)
  tab.finger_move(css("#stage"), 5000.0, 5000.0)
  tab.finger_down(css("#stage"), 9000.0, 5000.0, finger: 2)
  tab.finger_move(css("#stage"), 12_000.0, 5000.0, finger: 2)
  tab.finger_up(finger: 2)
  tab.finger_up()
  expect tab.is_disabled("Undo") and tab.attribute(css("#stage"), "viewBox") != before
}

test "names and numbers stay by their outlines, however the stage is magnified" {
  tab = open_tab("/")
  if each(false, true) { tab.click("Zoom in") }
  names = tab.bounding_boxes(css(".subject-name"))
  for index, box in tab.bounding_boxes(css(".subject")) {
    expect names[index].x.is_near(box.x + 6.0, 2.0)
    expect (names[index].y + names[index].height).is_near(box.y, 2.0)
  }

  numbers = tab.bounding_boxes(css(".keyframe-number"))
  for index, box in tab.bounding_boxes(css(".framing")) {
    expect numbers[index].x.is_near(box.x + 5.0, 2.0) and numbers[index].y.is_near(box.y + 5.0, 2.0)
  }
}

test "a magnified stage can be moved from the keyboard" {
  tab = open_tab("/")
  tab.press_in("Zoom in", "enter")
  before = tab.attribute(css("#stage"), "viewBox")
  tab.press("shift+down")
  expect tab.attribute(css("#stage"), "viewBox") != before
}

test "the keys take a magnified stage as far as the wheel does, each way, and change nothing else" {
  set_time_limit(120s)
  tab = open_tab("/")
  for (key, x, y) in [
    ("left", -1.0, 0.0), ("right", 1.0, 0.0), ("up", 0.0, -1.0), ("down", 0.0, 1.0),
  ] {
    tab.press_in("Zoom in", "enter")
    middle = tab.attribute(css("#stage"), "viewBox")
    tab.scroll_by(css("#stage"), x * 2000.0, y * 2000.0)
    by_wheel = tab.attribute(css("#stage"), "viewBox")
    for button in ["Show all", "Zoom in"] { tab.press_in(button, "enter") }
    for _ in 0..6 { tab.press("shift+{key}") }
    expect by_wheel != middle and tab.attribute(css("#stage"), "viewBox") == by_wheel
    expect tab.texts(css(".clock")) == ["0.00 s frame 0"] and tab.is_disabled("Undo")
    tab.press_in("Show all", "enter")
  }
}
