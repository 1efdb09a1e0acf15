import json
import test_tabs { BrowserTab, css, open_tab }
import ../helpers {
  column, enter, exported, exported_rows, held_names, move_texts, open_saved, preview_figures,
  sample_holds, saved_timeline, settings, shown, timing, type_in,
}
import ../rules/sample

with test_tabs

test "a length that's out of range, or would lose a keyframe, is refused with its reason" {
  tab = open_tab("/")
  tab.click(settings)
  enter(tab, "Length (s)", "22")
  expect tab.is_visible("That would cut off a keyframe. Move or delete it first.")
  enter(tab, "Length (s)", "301")
  expect tab.is_visible("A video can last from one frame to 300 seconds.")
  expect tab.value("Length (s)") == "24"
  enter(tab, "Length (s)", "22.5")
  expect tab.texts(settings) == ["22.50 s · 30 fps · 1080p"]
}

test "the playhead and the keyframes keep their moments at another rate" {
  tab = open_tab("/")
  tab.click("Keyframe 2")
  tab.click(settings)
  tab.type("Frames a second", "50")
  expect tab.texts(css(".clock")) == ["4.00 s frame 200"] and tab.value("Hold (s)") == "1"
}

test "a rate at which two keyframes would share a frame is refused, and its field goes back" {
  tab = open_tab("/")
  tab.click(settings)
  tab.type("Frames a second", "60")
  tab.press("escape")
  enter(tab, "Hold (s)", "5")
  before = saved_timeline(tab)
  expect before.rate == :fps_60 and before.keyframes[0].leaves == 239
  tab.click(settings)
  tab.type("Frames a second", "24")
  expect tab.is_visible("Two keyframes would share a frame. Move them apart first.")
  expect tab.value("Frames a second") == "fps_60" and saved_timeline(tab) == before
}

test "a higher rate turns a cut into a very short move, which is too fast" {
  tab = open_tab("/")
  enter(tab, "Hold (s)", "5")
  expect saved_timeline(tab).is_cut(0)
  tab.click(settings)
  tab.type("Frames a second", "60")
  tab.press("escape")
  expect move_texts(tab)[0] == "0.03 s move · Wide 3975% · Tall 6423%"
  expect tab.texts(css(".message", showing: "too fast"))
    == ["Tall: too fast from 3.97 s to 4.00 s Its speed reaches 6423%."]
}

test "the warnings follow the resolution and the tolerance" {
  tab = open_tab("/")
  tab.click(settings)
  tab.type("Resolution", "4K")
  expect tab.texts(css("li.is-wide small")) == ["The artwork is enlarged to as much as 160%."]
  enter(tab, "Soft above (%)", "0")
  expect tab.count(css("li.is-wide")) == 1
  enter(tab, "Soft above (%)", "160")
  expect tab.count(css("li.is-wide")) == 0
}

test "a video from a file that's over five minutes is never cut short, and is told why" {
  text = json.encode(sample.harbor()).replace(`"frame_count":720`, `"frame_count":18000`)
  tab = open_saved(text)
  if each(true, false) {
    tab.click(settings)
    tab.type("Frames a second", "25")
  } else {
    for button in ["Subjects", "Tour them all"] { tab.click(button) }
  }

  expect tab.texts(settings) == ["600.00 s · 30 fps · 1080p"]
  expect tab.is_visible("This video is longer than 300 seconds. Shorten it first.")
}

test "another rate or length leaves every keyframe holding its subject" {
  (field, text, summary) = each(
    ("Frames a second", "24", "24.00 s · 24 fps · 1080p"),
    ("Length (s)", "30", "30.00 s · 30 fps · 1080p"),
  )

  tab = open_tab("/")
  tab.click(settings)
  enter(tab, field, text)
  expect tab.texts(settings) == [summary] and held_names(tab) == sample_holds
  expect preview_figures(tab)[1] == "Tall 1772 × 3150 at 1034, 3600"
  expect tab.count(css(".message"), showing: "Tall: Train is too large") == 1
}

test "the speed limit is a whole number from 10 to 1000" {
  (text, kept) =
    each(("9", "120"), ("10", "10"), ("99.5", "120"), ("1000", "1000"), ("1001", "120"))
  tab = open_tab("/")
  tab.click(settings)
  enter(tab, "Fast above (%)", text)
  tab.reload()
  tab.click(settings)
  expect tab.value("Fast above (%)") == kept
}

test "the band for captions is a whole number from 0 to 40" {
  tab = open_tab("/")
  before = shown(tab)
  tab.click(settings)
  expect tab.value("Tall: captions (%)") == "0"
  for mistake in ["41", "-1", "12.5", ""] {
    enter(tab, "Tall: captions (%)", mistake)
    expect shown(tab) == before and tab.count(css(".band")) == 0 and tab.is_disabled("Undo")
  }
}

fn fit_to(tab: BrowserTab, seconds: Str) {
  tab.type("Fit to (s)", seconds)
  tab.click("Fit")
}

// The moves that are marked as too fast, counted from 1.
fn fast_moves(tab: BrowserTab) -> List<Int> {
  [1, 2, 3, 4, 5].filter(it => tab.count(css(".fast-mark[aria-label*='keyframe {it} to']")) == 1)
}

test "Fit squeezes the sample's moves into 15 seconds, as one step of Undo" {
  tab = open_tab("/")
  tab.click("Keyframe 6")
  tab.click(settings)
  fit_to(tab, "15")
  tab.press("escape")
  expect tab.texts(css(".clock")) == ["14.97 s frame 449"]
  expect saved_timeline(tab).keyframes.map(it => (it.arrives, it.leaves))
    == [(0, 30), (71, 101), (135, 165), (206, 251), (306, 336), (390, 449)]
  expect fast_moves(tab) == [1, 2, 3, 4]
    and move_texts(tab)[4] == "1.80 s move · Wide 114% · Tall 91%"
  for warning in ["Tall: soft from 6.57 s to 8.67 s", "Tall: Train is too large"] {
    expect tab.count(css(".message", showing: warning)) == 1
  }

  expect exported_rows(tab) == [450, 450]
  tab.click("Undo")
  expect timing(tab) == ([0, 120, 225, 345, 510, 660], 720) and tab.is_disabled("Undo")
}

test "Fit refuses a time that's too short or too long, and takes the shortest that it gave" {
  tab = open_tab("/")
  tab.click(settings)
  fit_to(tab, "7")
  expect tab.is_visible("That's too short for the holds and moves. The shortest is 7.83 s.")
  fit_to(tab, "301")
  expect tab.is_visible("A video can last up to 300 seconds.")
  for mistake in ["", "soon", "-15", "99999999999999999999"] { fit_to(tab, mistake) }
  expect tab.is_disabled("Undo")
  fit_to(tab, "7.83")
  expect timing(tab).1 == 235 and saved_timeline(tab).move_lengths() == [2, 2, 2, 2, 2]
}

test "Fit refuses a new plan, which has no move" {
  tab = open_tab("/")
  for button in ["New", "Start"] { tab.click(button) }
  tab.click(settings)
  fit_to(tab, "15")
  expect tab.is_visible("Fit needs a move that isn't a cut, and this plan has none.")
  expect timing(tab) == ([0], 600)
}

test "Fit takes up the rest after the last keyframe" {
  tab = open_tab("/")
  tab.click(settings)
  enter(tab, "Length (s)", "30")
  enter(tab, "Fit to (s)", "30")
  expect timing(tab) == ([0, 153, 285, 438, 647, 840], 900)
  expect saved_timeline(tab).keyframes[5].leaves == 899
}

test "Even out paces the sample's tour, and a second press changes nothing" {
  tab = open_tab("/")
  for button in ["Subjects", "Tour them all", "Camera"] { tab.click(button) }
  toured = saved_timeline(tab)
  tab.click(settings)
  for _ in 0..2 {
    tab.click("Even out")
    expect saved_timeline(tab).move_lengths() == [94, 61, 94, 136, 70] and timing(tab).1 == 720
  }

  tab.press("escape")
  expect fast_moves(tab) == []
  expect move_texts(tab) == [
    "3.13 s move · Wide 60% · Tall 101%",
    "2.03 s move · Wide 52% · Tall 100%",
    "3.13 s move · Wide 101% · Tall 75%",
    "4.53 s move · Wide 101% · Tall 82%",
    "2.33 s move · Wide 101% · Tall 70%",
  ]
  tab.click("Undo")
  expect saved_timeline(tab) == toured
}

test "Even out changes nothing in a new plan" {
  tab = open_tab("/")
  for button in ["New", "Start"] { tab.click(button) }
  blank = tab.stored(:local, "plan")
  tab.click(settings)
  tab.click("Even out")
  expect tab.stored(:local, "plan") == blank and tab.count(css(".toast")) == 0
}

test "Fit and Even out both keep a cut" {
  tab = open_tab("/")
  enter(tab, "Hold (s)", "5")
  expect tab.value("Hold (s)") == "3.97" and move_texts(tab)[0] == "Cut"
  tab.click(settings)
  fit_to(tab, "20")
  expect saved_timeline(tab).move_lengths() == [1, 53, 64, 84, 84] and fast_moves(tab) == [3, 4]
  tab.click("Even out")
  expect saved_timeline(tab).move_lengths() == [1, 53, 74, 105, 53] and fast_moves(tab) == []
}

test "Fit's field starts at the video's length each time that the settings open" {
  tab = open_tab("/")
  tab.click(settings)
  expect tab.value("Fit to (s)") == "24"
  enter(tab, "Length (s)", "25.5")
  for _ in 0..2 { tab.click(settings) }
  expect tab.value("Fit to (s)") == "25.5"
}

// The tall frame's top at frame 0, as it's downloaded.
fn exported_top(tab: BrowserTab) -> Text { column(exported(tab)[1], "y")[0] }

test "captions that are typed without Enter are exported, and are one step of Undo" {
  set_time_limit(120s)
  tab = open_tab("/")
  type_in(tab, "Tall: captions (%)", "15")
  expect exported_top(tab) == "3702.500"
  tab.click("Undo")
  expect exported_top(tab) == "3600.000" and tab.is_disabled("Undo")
}

test "a length that's typed without Enter is exported" {
  set_time_limit(120s)
  tab = open_tab("/")
  type_in(tab, "Length (s)", "30")
  expect exported_rows(tab) == [900, 900]
}

test "a tolerance that's typed without Enter is kept by Play" {
  tab = open_tab("/")
  type_in(tab, "Soft above (%)", "150")
  tab.click("Play")
  expect tab.is_visible("Pause") and tab.is_visible("1 warning")
  expect tab.has_text(css(".message"), "Train is too large")
}

test "a speed limit that's typed without Enter is kept by a tap on Watch" {
  tab = open_tab("/")
  tab.resize(390, 800)
  tab.tap(settings)
  tab.type("Fast above (%)", "100")
  tab.tap("Watch")
  tab.tap("Close")
  expect tab.texts(css(".message small"))[2..]
    == ["Its speed reaches 108%.", "Its speed reaches 102%."]
}

test "Escape drops what's typed, a mistake isn't kept, and Fit's field waits for Fit" {
  set_time_limit(120s)
  (field, text, is_escaped) = each(
    ("Tall: captions (%)", "15", true),
    ("Tall: captions (%)", "41", false),
    ("Fit to (s)", "15", false),
  )

  tab = open_tab("/")
  type_in(tab, field, text)
  if is_escaped { tab.press("escape") }
  expect exported_top(tab) == "3600.000" and tab.texts(settings) == ["24.00 s · 30 fps · 1080p"]
  expect tab.is_disabled("Undo") and tab.stored(:local, "plan") is none
}
