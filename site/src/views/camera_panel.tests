import json
import test_tabs { BrowserTab, css, open_tab, role }
import ../helpers {
  drag, enter, held_names, move_texts, open_saved, preview_figures, quick_pan, sample_holds,
  sample_moves, scrub_to, shown,
}

with test_tabs

test "typed values frame the shot, and a field shows what was allowed" {
  tab = open_tab("/")
  tab.click("Keyframe 6")
  enter(tab, "Width", "3200")
  enter(tab, "Left", "99999")
  enter(tab, "Top", "250")
  expect shown(tab) == ("14800 250 3200 1800", "15893.75 250 1012.5 1800")
  expect tab.value("Left") == "14800"
  for mistake in ["wide", "", "9223372036854775807"] { enter(tab, "Width", mistake) }
  expect shown(tab).0 == "14800 250 3200 1800"
}

test "a typed moment or hold stops at the next keyframe" {
  tab = open_tab("/")
  tab.click("Keyframe 2")
  enter(tab, "At (s)", "5.5")
  expect tab.texts(css(".clock")) == ["5.50 s frame 165"]
  enter(tab, "Hold (s)", "99999999999999999999")
  expect tab.value("Hold (s)") == "1.97"
}

test "choosing a subject that's out of view frames it, and letting go leaves the frame there" {
  tab = open_tab("/")
  tab.type("Keep in view", "Balloon")
  expect shown(tab).0 == "6384 416 4032 2268"
  tab.type("Keep in view", "Nothing")
  expect shown(tab).0 == "6384 416 4032 2268"
}

test "choosing one that's in view moves only the tall frame" {
  tab = open_tab("/")
  tab.click("Keyframe 6")
  tab.type("Keep in view", "Cat")
  expect shown(tab) == ("480 0 17040 9585", "11184.217 0 5391.567 9585.008")
}

test "letting go of a subject resets the tall frame's shift, and leaves the wide frame alone" {
  tab = open_tab("/")
  enter(tab, "Tall: left or right", "10")
  expect shown(tab) == ("200 3600 5600 3150", "1314.063 3600 1771.875 3150")
  tab.type("Keep in view", "Nothing")
  expect tab.value("Tall: left or right") == "0"
  expect shown(tab) == ("200 3600 5600 3150", "2114.063 3600 1771.875 3150")
}

test "the sliders adjust the tall frame, and are saved" {
  tab = open_tab("/")
  enter(tab, "Tall: more room", "160")
  enter(tab, "Tall: left or right", "20")
  tab.reload()
  expect shown(tab) == ("200 3600 5600 3150", "1062.5 2655 2835 5040")
}

test "a keyframe can be deleted and another added, but one always stays" {
  tab = open_tab("/")
  for _ in 0..5 {
    tab.click("Keyframe 1")
    tab.click("Delete")
  }

  expect tab.is_visible("Resting on keyframe 1")
  tab.click("Keyframe 1")
  expect tab.is_disabled("Delete")
  scrub_to(tab, 60)
  tab.click("Add a keyframe here")
  expect tab.value("At (s)") == "2" and tab.value("Width") == "17040"
}

test "the journey from the cat to the whale pulls back, unless it's told not to" {
  tab = open_tab("/")
  scrub_to(tab, 450)
  expect tab.is_visible("Moving from keyframe 4 to 5") and helpers.rounded(shown(tab).0)[2] > 9000
  tab.click("Keyframe 5")
  tab.type("Pull back if it's far", "Not at all")
  tab.type("Move to here", "Steady")
  scrub_to(tab, 420)

  // That's a quarter of the way, by ratio, from 2400 to 3840.
  expect helpers.rounded(shown(tab).0)[2] == 2699
}

test "a keyframe that's added where a subject is kept holds it, and both frames stay" {
  tab = open_tab("/")
  tab.click("Keyframe 2")
  tab.type("Keep in view", "Lighthouse")
  enter(tab, "Width", "12000")
  scrub_to(tab, 75)
  before = preview_figures(tab)
  expect before == ["Wide 8198 × 4611 at 119, 2839", "Tall 2594 × 4611 at 623, 2839"]
  if each(false, true) { tab.press("a") } else { tab.click("Add a keyframe here") }
  expect preview_figures(tab) == before
  expect tab.texts(css(".held-name"))[..4] == ["Lighthouse", "Lighthouse", "Lighthouse", "Train"]
  tab.click("Undo")
  expect tab.count(css(".marker")) == 6 and preview_figures(tab) == before
}

test "a keyframe that's added where the camera rests has the same subject and tall frame" {
  tab = open_tab("/")
  enter(tab, "Tall: more room", "160")
  enter(tab, "Tall: left or right", "20")
  enter(tab, "At (s)", "2")
  scrub_to(tab, 15)
  tab.click("Add a keyframe here")
  expect shown(tab) == ("200 3600 5600 3150", "1062.5 2655 2835 5040")
  expect tab.texts(css(".current .held-name")) == ["Lighthouse"]
}

test "where no subject is kept, a new keyframe holds nothing, and its sliders come nearest" {
  tab = open_tab("/")
  scrub_to(tab, 75)
  wide = shown(tab).0
  expect preview_figures(tab)[1] == "Tall 4157 × 7391 at 4290, 281"
  tab.click("Add a keyframe here")
  expect preview_figures(tab)[1] == "Tall 4158 × 7392 at 4281, 0" and shown(tab).0 == wide
  expect tab.value("Tall: left or right") == "16" and tab.value("Tall: more room") == "236"
  expect tab.value("Keep in view") == ""
}

test "a width that's typed is kept when the next click is on another keyframe" {
  tab = open_tab("/")
  tab.type("Width", "7000")
  for button in ["Keyframe 2", "Keyframe 1"] { tab.click(button) }
  expect tab.value("Width") == "7000"
}

test "a touch on a slider that's interrupted leaves nothing showing that isn't saved" {
  tab = open_tab("/")
  tab.finger_down("Tall: more room", 8.0, 8.0)
  tab.finger_move("Tall: more room", 100.0, 8.0)
  tab.cancel_touch()
  before = shown(tab)
  tab.reload()
  expect shown(tab) == before
}

test "the close-up of a subject that was out of view is sharp on a phone" {
  tab = open_tab("/")
  tab.type("Keep in view", "Cat")
  expect tab.texts(css(".soft-mark")) == [] and tab.value("Tall: more room") == "178"
}

fn make_steady_and_direct(tab: BrowserTab, keyframe: Str) {
  tab.click(keyframe)
  tab.type("Move to here", "Steady")
  tab.type("Pull back if it's far", "Not at all")
}

fn move_settings(tab: BrowserTab) -> List<Text> {
  [tab.value("Move to here"), tab.value("Pull back if it's far")]
}

test "a steady move that doesn't pull back stays so when a keyframe is added in it" {
  tab = open_tab("/")
  make_steady_and_direct(tab, "Keyframe 2")
  scrub_to(tab, 105)
  tab.click("Add a keyframe here")
  scrub_to(tab, 45)
  expect preview_figures(tab)[0] == "Wide 5295 × 2978 at 1364, 2993"
  scrub_to(tab, 68)
  expect preview_figures(tab)[0] == "Wide 4858 × 2733 at 3028, 2126"
  expect preview_figures(tab)[1].starts_with("Tall 1537 × 2733 at ")
}

test "both parts of a move have its settings, however the keyframe between them is made" {
  set_time_limit(120s)
  tab = open_tab("/")
  make_steady_and_direct(tab, "Keyframe 2")
  scrub_to(tab, 105)
  match each("button", "key", "drag", "draw", "hold") {
    "button" => tab.click("Add a keyframe here")
    "key" => tab.press("a")
    "drag" => drag(tab, (7500.0, 2000.0), (8000.0, 2500.0))
    "draw" => drag(tab, (16_000.0, 9000.0), (12_800.0, 8000.0))
    else => {
      tab.click("Subjects")
      tab.click(role(:button, "Cat"))
      tab.click("Hold it at 3.50 s")
    }
  }

  expect tab.value("At (s)") == "3.5" and move_settings(tab) == ["steady", "off"]
  tab.click("Keyframe 3")
  expect tab.texts(css(".current .held-name")) == ["Balloon"]
  expect move_settings(tab) == ["steady", "off"]
}

test "a keyframe that's added after the last one eases and pulls back" {
  tab = open_tab("/")
  make_steady_and_direct(tab, "Keyframe 6")
  enter(tab, "Hold (s)", "0")
  scrub_to(tab, 700)
  tab.click("Add a keyframe here")
  expect tab.texts(css(".marker.current button")) == ["7"]
  expect move_settings(tab) == ["eased", "full"]
}

test "no setting of a move changes what a keyframe holds" {
  tab = open_tab("/")
  tab.click("Keyframe 2")
  for (field, choice) in [
    ("Move to here", "Steady"),
    ("Pull back if it's far", "Not at all"),
    ("Pull back if it's far", "Halfway"),
    ("Move to here", "Ease in and out"),
    ("Pull back if it's far", "Fully"),
  ] {
    tab.type(field, choice)
    expect held_names(tab) == sample_holds
    expect preview_figures(tab)[1] == "Tall 1266 × 2250 at 7767, 420"
  }
}

test "no number or slider changes what a keyframe holds" {
  tab = open_tab("/")
  tab.click("Keyframe 2")
  for (field, text) in [
    ("At (s)", "3"),
    ("Hold (s)", "2"),
    ("Left", "6000"),
    ("Top", "300"),
    ("Width", "4800"),
    ("Tall: left or right", "20"),
    ("Tall: more room", "317"),
  ] {
    enter(tab, field, text)
    expect tab.value(field) == text and held_names(tab) == sample_holds
  }
}

test "a move's seconds and speeds show on the keyframe that ends it, and during it" {
  tab = open_tab("/")
  expect move_texts(tab) == sample_moves
  tab.click("Keyframe 3")
  tab.press("left")
  expect tab.is_visible("Moving from keyframe 2 to 3")
  expect tab.texts(css(".move-speed")) == [sample_moves[1]]
}

test "a move of one frame is a cut, and the rest after the last keyframe is no move" {
  tab = open_saved(json.encode(quick_pan()))
  expect move_texts(tab) == ["1.00 s move · Wide 200% · Tall 356%"]
  enter(tab, "At (s)", "1.03")
  expect move_texts(tab) == ["Cut"]
  tab.press_in("Keyframe 2", "right")
  expect tab.is_visible("Resting on keyframe 2") and tab.count(css(".move-speed")) == 0
}
