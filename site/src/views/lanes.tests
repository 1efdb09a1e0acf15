import test_tabs { BrowserTab, css, open_tab }
import ../helpers { enter, settings, shown, timing, x_of }

with test_tabs

// Leaves the pointer down, in the row of keyframes.
fn pull_along(tab: BrowserTab, from: Int, to: Int) {
  tab.point_at(css("#lanes"), x_of(tab, from), 40.0)
  tab.pointer_down()
  tab.point_at(css("#lanes"), x_of(tab, (from + to) / 2), 40.0)
  tab.point_at(css("#lanes"), x_of(tab, to), 40.0)
}

fn second_arrival(tab: BrowserTab) -> Text {
  tab.click("Keyframe 2")
  tab.texts(css(".clock b"))[0]
}

test "scrubbing moves the playhead and the previews, and changes nothing" {
  tab = open_tab("/")
  pull_along(tab, 80, 360)
  tab.pointer_up()
  expect tab.texts(css(".clock")) == ["12.00 s frame 360"]
  expect shown(tab).0 == "12700 5200 2400 1350" and tab.is_disabled("Undo")
}

test "dragging a keyframe is one step to undo, and is saved" {
  tab = open_tab("/")
  pull_along(tab, 130, 160)
  tab.pointer_up()
  expect second_arrival(tab) == "5.00 s"
  tab.click("Undo")
  expect second_arrival(tab) == "4.00 s" and tab.is_disabled("Undo")
  tab.click("Redo")
  tab.reload()
  expect second_arrival(tab) == "5.00 s"
}

test "a hold can be dragged out as far as the next keyframe" {
  tab = open_tab("/")
  pull_along(tab, 147, 400)
  tab.pointer_up()
  expect tab.texts(css(".clock")) == ["7.47 s frame 224"] and shown(tab).0 == "6300 420 4000 2250"
}

test "a touch that's interrupted changes nothing" {
  tab = open_tab("/")
  tab.finger_down(css("#lanes"), x_of(tab, 130), 40.0)
  tab.finger_move(css("#lanes"), x_of(tab, 190), 40.0)
  expect tab.texts(css(".clock b")) == ["6.00 s"]
  tab.cancel_touch()
  expect second_arrival(tab) == "4.00 s" and tab.is_disabled("Undo")
}

test "another tab's change ends a drag here, and Undo can't erase it" {
  (here, there) = (open_tab("/"), open_tab("/"))
  pull_along(here, 235, 265)
  here.pointer_up()
  pull_along(here, 130, 70)
  pull_along(there, 130, 160)
  there.pointer_up()
  here.pointer_up()
  expect second_arrival(here) == "5.00 s" and here.is_disabled("Undo")
}

test "editing goes on when the browser can't save" {
  tab = open_tab("/")
  tab.set_storage_full(true)
  pull_along(tab, 130, 160)
  tab.pointer_up()
  expect second_arrival(tab) == "5.00 s"
}

test "the ruler, a keyframe and the playhead agree on where four seconds is" {
  tab = open_tab("/")
  tab.click("Keyframe 2")
  left = tab.bounding_box(css("#lanes")).x + x_of(tab, 120)
  for part in [css(".ruler span", text: "4 s"), css(".marker.current"), css(".playhead")] {
    expect tab.bounding_box(part).x.is_near(left, 1.5)
  }
}

test "a click on a keyframe that slips by two pixels doesn't retime it" {
  tab = open_tab("/")
  tab.point_at(css("#lanes"), x_of(tab, 130), 40.0)
  tab.pointer_down()
  tab.point_at(css("#lanes"), x_of(tab, 130) + 2.0, 40.0)
  tab.pointer_up()
  expect tab.value("At (s)") == "4"
}

test "a drag that goes out and comes back can move a keyframe by one frame" {
  tab = open_tab("/")
  pull_along(tab, 130, 160)
  tab.point_at(css("#lanes"), x_of(tab, 131), 40.0)
  tab.pointer_up()
  expect second_arrival(tab) == "4.03 s"
}

test "a move that's too fast is marked from end to end" {
  tab = open_tab("/")
  tab.click(settings)
  enter(tab, "Fast above (%)", "107")
  mark = tab.bounding_box(css(".fast-mark"))
  expect mark.x.is_near(tab.bounding_box(css("#lanes")).x + x_of(tab, 30), 1.0)
  expect mark.width.is_near(x_of(tab, 90), 1.0)
}

test "both drags push, each as one step of Undo, and at the scale that they began with" {
  tab = open_tab("/")
  tab.click("Push later keyframes")
  pull_along(tab, 27, 147)
  tab.pointer_up()
  expect timing(tab) == ([0, 240, 345, 465, 630, 780], 840)

  per_frame = tab.bounding_box(css("#lanes")).width / 840.0
  tab.point_at(css("#lanes"), 352.0 * per_frame, 40.0)
  tab.pointer_down()
  for frame in [800.0, 322.0] { tab.point_at(css("#lanes"), frame * per_frame, 40.0) }
  tab.pointer_up()
  expect timing(tab) == ([0, 240, 315, 435, 600, 750], 810)
  expect tab.texts(css(".clock")) == ["10.50 s frame 315"]

  for _ in 0..2 { tab.click("Undo") }
  expect timing(tab) == ([0, 120, 225, 345, 510, 660], 720) and tab.is_disabled("Undo")
}

test "canceling a push past the old end leaves the playhead inside the video" {
  tab = open_tab("/")
  tab.click("Push later keyframes")
  pull_along(tab, 670, 790)
  expect tab.texts(css(".clock")) == ["26.00 s frame 780"]
  tab.press("escape")
  expect tab.texts(css(".clock")) == ["23.97 s frame 719"] and tab.is_disabled("Undo")
}
