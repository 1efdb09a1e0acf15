import json
import test_tabs { BrowserTab, css, open_tab, role, wait }
import ./helpers { drag, enter, exported, open_saved, rect, settings, timing, type_in }
import ./rules/geometry { Artwork }
import ./rules/plan { Plan }
import ./rules/shot { Shot }
import ./rules/timeline { Keyframe, Timeline }

with test_tabs

test "the example in README.md runs as shown, from New to the first exported rows" {
  tab = open_tab("/")
  tab.click("New")
  expect tab.value("Width (px)") == "12000" and tab.value("Height (px)") == "8000"
  for button in ["Start", "Subjects", "Add", "Tour them all"] { tab.click(button) }
  expect tab.is_visible("No warnings")
  files = exported(tab)
  expect files.map(it => it.lines().size - 1) == [600, 600]
  expect files[0].lines()[..2] == [
    "frame,seconds,x,y,width,height,center_x,center_y,scale_percent",
    "0,0,4008.888,2880.000,3982.224,2240.001,6000.000,4000.000,48.2143",
  ]
  expect files[1].lines()[1] == "0,0,5119.998,2435.552,1760.004,3128.896,6000.000,4000.000,61.3635"
}

test "each tool fits a phone and a small laptop" {
  tab = open_tab("/")
  for (width, height) in [(360, 740), (1024, 680)] {
    tab.resize(width, height)
    for tool in ["Artwork", "Subjects", "Camera"] {
      tab.click(tool)
      expect not tab.overflows_horizontally(css("html, .panel-area"))
    }
  }
}

test "the pacing controls fit a phone, and pushing doesn't move the timeline" {
  tab = open_tab("/")
  tab.resize(360, 740)
  height = tab.bounding_box(css(".time-area")).height
  tab.click(settings)
  enter(tab, "Fit to (s)", "7.83")
  for control in ["Push later keyframes", "Fast above (%)", "Fit to (s)", "Fit", "Even out"] {
    box = tab.bounding_box(control)
    expect box.x >= 0.0
      and box.x + box.width <= 360.0
      and box.y >= 0.0
      and box.y + box.height <= 740.0
  }

  tab.press("escape")
  for control in ["Push later keyframes", "Keyframe 2"] { tab.click(control) }
  enter(tab, "Hold (s)", "999")
  expect tab.count("Slow down") == 5 and not tab.overflows_horizontally(css("html, .panel-area"))
  expect tab.bounding_box(css(".time-area")).height == height
}

test "the field for captions fits a phone" {
  tab = open_tab("/")
  tab.resize(390, 740)
  tab.click(settings)
  box = tab.bounding_box("Tall: captions (%)")
  expect box.x >= 0.0 and box.x + box.width <= 390.0
  expect box.y >= 0.0 and box.y + box.height <= 740.0
  expect not tab.overflows_horizontally(css("html"))
}

test "the notice after a tour leaves the warnings clear" {
  tab = open_tab("/")
  tab.resize(1440, 900)
  for button in ["Subjects", "Tour them all"] { tab.click(button) }
  expect not tab.bounding_box(css(".toast")).overlaps(tab.bounding_box(css(".warning-area")))
}

test "notices leave the warnings and Undo clear in any window, even when they pile up" {
  set_time_limit(120s)
  tab = open_tab("/")
  (width, height) = each((390, 840), (860, 1200), (861, 680), (1920, 1080))
  tab.resize(width, height)
  for _ in 0..2 {
    for button in ["Subjects", "Tour them all"] { tab.click(button) }
  }

  // In a narrow window, this scrolls down to the warnings.
  tab.focus(css("li:last-child .message"))
  wait(1s)
  expect tab.count(css(".toast")) > 0
  for notice in tab.bounding_boxes(css(".toast")) {
    expect not notice.overlaps(tab.bounding_box(css(".warning-area")))
    expect not notice.overlaps(tab.bounding_box("Undo"))
  }
}

test "no column of the export is cut off" {
  tab = open_tab("/")
  tab.click("Export")
  expect tab.bounding_box(css("table")).width < tab.bounding_box(css("dialog")).width
}

// Each of these acts on a press or a lift, which can come before a field has lost the focus.
type Press = click_keyframe | drag_keyframe | tap_keyframe | drag_stage | tap_stage

fn press_on(tab: BrowserTab, press: Press) {
  match press {
    :click_keyframe => tab.click("Keyframe 2")
    :drag_keyframe => {
      tab.point_at(css("#lanes"), 10.0, 40.0)
      tab.pointer_down()
      tab.point_at(css("#lanes"), 60.0, 40.0)
      tab.pointer_up()
    }
    :tap_keyframe => tab.tap("Keyframe 2")
    :drag_stage => drag(tab, (4000.0, 5000.0), (4500.0, 5500.0))
    :tap_stage => {
      tab.finger_down(css("#stage"), 8400.0, 1500.0)
      tab.finger_up()
    }
  }
}

test "whatever is pressed after typing, the plan is the same as if Enter had come first" {
  set_time_limit(240s)
  (field, text) = each(("Width", "7000"), ("Hold (s)", "1.2"), ("Name", "Kitten"))
  press = Press.all[each(0..Press.all.size)]
  var plans = List<Text?>()
  for has_enter in [true, false] {
    tab = open_tab("/", browser: "with enter: {has_enter}")
    if field == "Name" {
      tab.click("Subjects")
      tab.click(role(:button, "Cat"))
    }

    tab.type(field, text)
    if has_enter { tab.press("enter") }
    press_on(tab, press)
    plans.push(tab.stored(:local, "plan"))
  }

  expect plans[0] is not none and plans[1] == plans[0]
}

// What's saved and shown after typing in one of the sample's fields and then clicking something.
fn outcome_of_click(
  tab: BrowserTab,
  field: Str,
  text: Str,
  has_enter: Bool,
  target: Str,
) -> List<Text> {
  tab.store(:local, "plan", none)
  tab.reload()
  type_in(tab, field, text)
  if has_enter { tab.press("enter") }
  tab.click(target)
  saved = tab.stored(:local, "plan") else "nothing"
  [saved] + tab.texts(css(".clock, .message, figcaption, .toast, dialog"))
}

fn expect_entry_before(targets: [Text]) {
  (field, text) = each(
    ("Length (s)", "30"),
    ("Soft above (%)", "110"),
    ("Fast above (%)", "110"),
    ("Tall: captions (%)", "15"),
    ("Width", "7000"),
  )

  tab = open_tab("/")
  for target in targets {
    entered = outcome_of_click(tab, field, text, true, target)
    expect entered[0] != "nothing"
    expect (target, outcome_of_click(tab, field, text, false, target)) == (target, entered)
  }
}

test "no part of the page acts on a click before what's been typed is entered" {
  set_time_limit(240s)
  expect_entry_before([
    css("h1"), "New", "File", "Watch", "Subjects", css(".preview.is-tall"), "Delete", "Play",
    "Next keyframe", "Push later keyframes", settings,
  ])
}

// These two are by themselves because they need Chromium, which is slower.
test "no slider or warning acts on a click before what's been typed is entered" {
  set_time_limit(240s)
  expect_entry_before(["Tall: more room", css(".message", showing: "Train")])
}

test "the tightest frames, at opposite corners of the largest artwork, can be paced" {
  set_time_limit(120s)
  keyframes = List.filled_by(100, i => Keyframe {
    arrives: i * 2,
    leaves: i * 2,
    shot: Shot { framing: rect(i % 2 * 999_984, i % 2 * 999_991, 16, 9), pull_back: :off },
  })

  line = Timeline.of(:fps_29_97, 199, keyframes) else panic("they're in order")
  tab = open_saved(json.encode(Plan(Artwork { width: 1_000_000, height: 1_000_000 }, line)))
  tab.click(css("li:last-child button", text: "Slow down"))
  expect tab.is_visible("Slowing this move enough would take the video past 300 seconds.")
  tab.click(settings)
  enter(tab, "Fit to (s)", "300")
  tab.click("Even out")
  (arrivals, frame_count) = timing(tab)
  expect arrivals[..3] == [0, 91, 182] and arrivals[98..] == [8900, 8990] and frame_count == 8991
  expect tab.count(css(".fast-mark")) == 99
}

test "nothing that's done at random breaks the page" {
  set_time_limit(180s)
  open_tab("/").run_random_steps(150)
}
