import json
import test_tabs { BrowserTab, css, open_tab, role, wait }
import ../drawn { drawn_plan }
import ../helpers {
  column, enter, exported_rows, move_texts, open_saved, open_with_subject, panorama,
  preview_figures, quick_pan, rect, rooms, rounded, set_captions, settings, shown, timing, type_in,
  upright,
}
import ../rules/geometry { Artwork }
import ../rules/plan { Plan }
import ../rules/sample
import ../rules/track

with test_tabs

test "the sample's warnings give their figures, and lead to their frames" {
  tab = open_tab("/")
  expect tab.is_visible("2 warnings")

  // The cat's tall frame is 1350 pixels high, and has to fill 1920. Frames 325 to 410 have fewer.
  expect tab.texts(css(".message")) == [
    "Tall: Train is too large to fit It's 5860 × 500, and the largest frame is 5400 × 9600.",
    "Tall: soft from 10.83 s to 13.67 s The artwork is enlarged to as much as 143%.",
  ]
  tab.click(css(".message", showing: "Train"))
  expect shown(tab).1 == "5210 0 5400 9600" and tab.count(css(".soft-mark")) == 0
  tab.click(css(".message", showing: "soft"))
  expect tab.texts(css(".is-tall .soft-mark")) == ["Soft 143%"]
}

test "a subject from edge to edge isn't too large, and both exports have all of it" {
  (artwork, area, start, side, length) = each(
    (panorama, rect(3000, 0, 1500, 5000), "y", "height", "5000.000"),
    (upright, rect(0, 5000, 4000, 800), "x", "width", "4000.000"),
  )

  tab = open_with_subject(artwork, area)
  tab.click("Hold it at 0.00 s")
  expect tab.texts(css(".message")) == [] and tab.is_visible("No warnings")
  for button in ["Export", "Wide as CSV", "Tall, 1080 × 1920", "Tall as CSV"] { tab.click(button) }
  expect tab.downloads().map(file => file.text().lines().size) == [601, 601]
  for file in tab.downloads() {
    expect column(file.text(), start).all(it => it == "0.000")
    expect column(file.text(), side).all(it => it == length)
  }
}

test "a warning rounds the largest frame's size down" {
  tab = open_with_subject(panorama, rect(3000, 2000, 2812, 1000))
  tab.click("Hold it at 0.00 s")
  expect tab.is_visible("No warnings")
  tab.click("Subjects")
  enter(tab, "Width", "2813")
  expect tab.texts(css(".message"))
    == ["Tall: Tower is too large to fit It's 2813 × 1000, and the largest frame is 2812 × 5000."]
}

test "a subject is reported for each version that it's too large for" {
  tab = open_with_subject(upright, rect(1000, 2000, 500, 2251))
  tab.click("Hold it at 0.00 s")
  expect tab.texts(css(".message"))
    == ["Wide: Tower is too large to fit It's 500 × 2251, and the largest frame is 4000 × 2250."]
  tab.click("Subjects")
  enter(tab, "Height", "7112")
  expect tab.is_visible("2 warnings")
  expect tab.texts(css(".message")) == [
    "Wide: Tower is too large to fit It's 500 × 7112, and the largest frame is 4000 × 2250.",
    "Tall: Tower is too large to fit It's 500 × 7112, and the largest frame is 4000 × 7111.",
  ]
}

test "Widen goes just far enough, and leaves the other version alone if that's sharp" {
  tab = open_tab("/")
  tab.click("Keyframe 4")
  tab.click("Widen")
  expect shown(tab).0 == "12700 5200 2400 1350" and rounded(shown(tab).1)[2] == 1086
  tab.click("Keyframe 3")
  tab.type("Keep in view", "Nothing")
  expect tab.is_visible("No warnings")
}

test "Widen is offered on upright artwork that's at least as broad as the tall video" {
  (width, offers) = each((1079, 0), (1080, 1), (1137, 1), (1138, 1))
  tab = open_with_subject(Artwork { width, height: 4000 }, rect(0, 0, 10, 10))
  widen = css("li.is-tall button", text: "Widen")
  expect tab.count(widen) == offers and tab.count(css("li.is-tall .hopeless")) == 1 - offers
  if offers == 1 {
    tab.click(widen)
    expect tab.count(css("li.is-tall")) == 0
  }
}

test "a strip that's drawn for phones is sharp in tall, after a tour or after Widen" {
  tab = open_with_subject(Artwork { width: 1080, height: 8000 }, rect(200, 1000, 600, 500))
  tab.click("Tour them all")
  expect tab.texts(css("li.is-tall small")) == []
  expect tab.texts(css("li.is-wide small"))
    == ["The artwork is enlarged to as much as 178%.", "Needs larger artwork"]
  expect preview_figures(tab)[1] == "Tall 1080 × 1920 at 0, 290"
  for keyframe in ["Keyframe 2", "Keyframe 1"] {
    tab.click(keyframe)
    expect tab.value("Tall: more room") == "317"
  }

  enter(tab, "Tall: more room", "100")
  tab.click(css("li.is-tall button", text: "Widen"))
  expect tab.value("Tall: more room") == "317"
  tab.reload()
  expect tab.value("Tall: more room") == "317" and tab.count(css("li.is-tall")) == 0
}

test "a wide frame is soft from one pixel under the video's width" {
  tab = open_tab("/")
  tab.click("Keyframe 4")
  enter(tab, "Width", "1919")
  expect tab.texts(css("li.is-wide small")) == ["The artwork is enlarged to as much as 101%."]
  expect tab.texts(css(".is-wide .soft-mark")) == ["Soft 101%"]
  tab.click(css("li.is-wide button", text: "Widen"))
  expect tab.value("Width") == "1920" and tab.count(css("li.is-wide")) == 0
}

test "on the graph, only the tall curve crosses the line, and just where it's shaded" {
  tab = open_tab("/")
  limit = tab.attribute(css(".graph line"), "y1")?.to_float() else panic("there's a line")
  first = tab.attribute(css(".graph rect"), "x")?.to_int() else panic("there's a shade")
  length = tab.attribute(css(".graph rect"), "width")?.to_int() else panic("there's a shade")
  for version in Version.all {
    curve = tab.attribute(css("polyline.is-{version.name}"), "points") else panic("there's a curve")
    for pair in curve.words() {
      (x, y) = pair.cut(',')
      frame = x.to_int() else panic("a frame")
      height = y?.to_float() else panic("a height")
      expect (height < limit) == (version == :tall and first <= frame < first + length)
    }
  }
}

test "moves over the limit are warned of last, in time order, and the limit is saved" {
  tab = open_tab("/")
  others = tab.texts(css(".message"))
  tab.click(settings)
  enter(tab, "Fast above (%)", "100")
  tab.reload()
  expect tab.is_visible("4 warnings") and tab.count(css(".fast-mark")) == 2
  expect tab.texts(css(".message"))
    == others + [
      "Tall: too fast from 1.00 s to 4.00 s Its speed reaches 108%.",
      "Tall: too fast from 13.00 s to 17.00 s Its speed reaches 102%.",
    ]

  tab.click(css(".message", showing: "102%"))
  expect tab.is_visible("Moving from keyframe 4 to 5")
  tab.click(settings)
  enter(tab, "Fast above (%)", "108")
  expect tab.texts(css(".message")) == others and tab.count(css(".fast-mark")) == 0
}

test "the warning of the shortest move leads into it, and a cut has none" {
  tab = open_saved(json.encode(quick_pan()))
  tab.click("Keyframe 2")
  enter(tab, "At (s)", "1.07")
  tab.click(css(".message", showing: "too fast from 1.00 s to 1.07 s"))
  expect tab.is_visible("Moving from keyframe 1 to 2")
  tab.click("Keyframe 2")
  enter(tab, "At (s)", "1.03")
  expect tab.is_visible("Cut") and tab.is_visible("No warnings")
}

test "Slow down clears the tour's one fast move, and one Undo brings it back" {
  set_time_limit(120s)
  tab = open_tab("/")
  for button in ["Subjects", "Tour them all", "Camera"] { tab.click(button) }
  fast = css(".message", showing: "too fast")
  warning = "Wide: too fast from 14.97 s to 18.00 s Its speed reaches 152%."
  expect tab.texts(fast) == [warning]
    and move_texts(tab)[3] == "3.03 s move · Wide 152% · Tall 122%"

  tab.click("Slow down")
  expect tab.count(fast) == 0 and move_texts(tab)[3] == "3.83 s move · Wide 120% · Tall 97%"
  expect timing(tab) == ([0, 135, 270, 405, 564, 699], 744) and exported_rows(tab) == [744, 744]

  tab.click("Undo")
  expect tab.texts(fast) == [warning] and exported_rows(tab) == [720, 720]
}

test "Slow down goes by the tall version if that's the faster" {
  tab = open_saved(json.encode(quick_pan()))
  tab.click("Slow down")
  expect timing(tab) == ([0, 119], 659) and tab.is_visible("No warnings")
  expect move_texts(tab) == ["2.97 s move · Wide 67% · Tall 120%"]
}

test "Slow down refuses to pass five minutes, and says why" {
  (frames, reason) = each(
    (8970, "Slowing this move enough would take the video past 300 seconds."),
    (18_000, "This video is longer than 300 seconds. Shorten it first."),
  )

  tab = open_saved(
    json.encode(quick_pan()).replace(`"frame_count":600`, "\"frame_count\":{frames}")
  )
  tab.click("Slow down")
  expect tab.is_visible(reason) and tab.is_visible("1 warning")
  expect timing(tab) == ([0, 60], frames) and tab.is_disabled("Undo")
}

test "all four kinds of warning are listed in their order, and Export counts them" {
  tab = open_tab("/")
  tab.click(settings)
  tab.type("Resolution", "4K")
  enter(tab, "Tall: captions (%)", "25")
  enter(tab, "Fast above (%)", "101")
  tab.press("escape")
  expect tab.is_visible("9 warnings")
  expect tab.texts(css(".message")) == [
    "Tall: Train is too large to fit It's 5860 × 500, and the largest frame is 5400 × 9600.",
    covered_text("Lighthouse", 8),
    covered_text("Whale", 35),
    "Wide: soft from 10.13 s to 13.87 s The artwork is enlarged to as much as 160%.",
    "Tall: soft from 0.00 s to 1.43 s The artwork is enlarged to as much as 122%.",
    "Tall: soft from 3.17 s to 6.00 s The artwork is enlarged to as much as 171%.",
    "Tall: soft from 10.10 s to 14.27 s The artwork is enlarged to as much as 285%.",
    "Tall: too fast from 1.00 s to 4.00 s Its speed reaches 105%.",
    "Tall: too fast from 13.00 s to 17.00 s Its speed reaches 102%.",
  ]
  tab.click("Export")
  expect tab.is_visible("9 warnings left")
}

// The warnings of subjects that are under the captions.
fn under_captions(tab: BrowserTab) -> List<Text> {
  tab.texts(css(".message", showing: "under the captions"))
}

fn covered_text(name: Str, percent: Int) -> Text {
  "Tall: {name} is under the captions As much as {percent}% of its height is covered."
}

test "the sample's subjects that the band covers are listed between its other two warnings" {
  tab = open_tab("/")
  others = tab.texts(css(".message"))
  set_captions(tab, 15)
  expect tab.is_visible("2 warnings") and tab.texts(css(".message")) == others
  for (percent, lighthouse, whale) in [(20, 2, 16), (25, 8, 35)] {
    set_captions(tab, percent)
    expect tab.texts(css(".message")) == [
      others[0],
      covered_text("Lighthouse", lighthouse),
      covered_text("Whale", whale),
      others[1],
    ]
    expect tab.is_visible("4 warnings")
  }

  tab.click(css(".message", showing: "Whale"))
  expect tab.texts(css(".clock")) == ["17.00 s frame 510"]
  tab.click("Export")
  expect tab.is_visible("4 warnings left")
}

test "a subject is listed from a sliver to all of its height, but only while it's kept" {
  tab = open_tab("/")
  set_captions(tab, 25)
  enter(tab, "Tall: more room", "108")
  expect under_captions(tab) == [covered_text("Lighthouse", 1), covered_text("Whale", 35)]
  enter(tab, "Tall: more room", "109")
  expect under_captions(tab) == [covered_text("Whale", 35)]

  tab.click("Subjects")
  tab.click(role(:button, "Whale"))
  enter(tab, "Height", "500")
  enter(tab, "Top", "9000")
  expect under_captions(tab) == [covered_text("Whale", 100)]
  tab.click("Camera")
  tab.press_in("Keyframe 5", "enter")
  tab.type("Keep in view", "Nothing")
  expect under_captions(tab) == []
}

// The rule for a subject that's under the captions: its warning gives the least whole percent
// that's enough, and leads to the first frame with the most.
fn plainly_covered(made: Plan) -> List<(Text, Int)> {
  tall = track.frames(made, :tall)
  var found = List<(Text, Int)>()
  for id, subject in made.subjects {
    if track.too_large(made, :tall).has(id) { continue }
    var most = 0, worst = 0
    for at, frame in tall {
      // These are a hundred times as large, so that the band's top is exact.
      band_top = frame.y * 100 + frame.height * (100 - made.tall_captions)
      below = subject.area.bottom() * 100 - max(band_top, subject.area.y * 100)
      if made.timeline.kept_at(at) == id and below > most { (most, worst) = (below, at) }
    }

    var percent = 0
    while percent * subject.area.height < most { percent += 1 }
    if most > 0 { found.push((covered_text(subject.name, percent), worst)) }
  }

  found
}

test "in drawn plans, just the subjects that the band covers are listed, and lead to their worst" {
  set_time_limit(180s)
  tab = open_tab("/")
  var listed = 0
  for seed in 0..60 {
    made = drawn_plan(u64(seed), 5)
    wanted = plainly_covered(made)
    tab.store(:local, "plan", json.encode(made))
    expect (seed, under_captions(tab)) == (seed, wanted.map(it => it.0))
    for (text, worst) in wanted {
      tab.click(css(".message", text: text))
      expect tab.texts(css(".clock .muted")) == ["frame {worst}"]
    }

    listed += wanted.size
  }

  expect listed >= 10
}

fn open_at_4k() -> BrowserTab {
  var made = sample.harbor()
  made.quality.resolution = :ultra_hd
  open_saved(json.encode(made))
}

const first_widen = css("li.is-tall:nth-child(3) button", text: "Widen")

test "Widen changes no other stretch when a typed width takes a warning off the list" {
  tab = open_at_4k()
  expect tab.has_text(css("li:nth-child(3)"), "Tall: soft from 0.00 s to 1.40 s")
  tab.click("Keyframe 4")
  tab.type("Width", "4000")
  press_by(tab, "click", first_widen)
  expect tab.value("Width") == "4000" and rooms(tab)[1..] == [100, 100, 100, 100, 100]
  if rooms(tab)[0] == 100 { tab.click(css("li:nth-child(2) button", text: "Widen")) }
  expect rooms(tab) == [122, 100, 100, 100, 100, 100]
}

test "a double click on Widen widens one stretch, as one step of Undo" {
  tab = open_at_4k()
  tab.double_click(first_widen)
  expect rooms(tab) == [122, 100, 100, 100, 100, 100]
  tab.click("Undo")
  expect rooms(tab)[0] == 100 and tab.is_disabled("Undo")
}

// Starts again on keyframe 4 of a plan with ten warnings.
fn load_ten_warnings(tab: BrowserTab) {
  var made = sample.harbor()
  made.quality.resolution = :ultra_hd
  made.speed_limit = 10
  tab.store(:local, "plan", json.encode(made))
  tab.click("Keyframe 4")
}

fn outcome(tab: BrowserTab) -> (Text?, List<Text>) {
  (tab.stored(:local, "plan"), tab.texts(css(".clock")))
}

test "however the list changes under a press, no other warning acts, and none acts twice" {
  set_time_limit(240s)

  // These take a warning off the top of the list, add two there, and leave it as it is.
  (field, text, is_steady) =
    each(("Width", "4000", false), ("Tall: captions (%)", "25", false), ("Left", "12700", true))
  way = each("click", "tap", "double click", "double tap")
  tab = open_tab("/")
  tab.resize(600, 2200)
  for (headline, button) in [
    ("Tall: soft from 0.00 s", ".message"),
    ("Tall: soft from 0.00 s", "button.small"),
    ("Tall: too fast from 1.00 s", ".message"),
    ("Tall: too fast from 1.00 s", "button.small"),
  ] {
    // The keyboard gives what's right.
    load_ten_warnings(tab)
    type_in(tab, field, text)
    tab.press("enter")
    untouched = outcome(tab)
    tab.press_in(button_of(tab, headline, button), "enter")
    acted = outcome(tab)
    expect acted != untouched

    load_ten_warnings(tab)
    type_in(tab, field, text)
    wait(1s)
    press_by(tab, way, button_of(tab, headline, button))
    expect outcome(tab) == acted or (outcome(tab) == untouched and not is_steady)
  }
}

fn button_of(tab: BrowserTab, headline: Str, button: Str) -> Text {
  row = tab.texts(css("li")).find_where(it => it.starts_with(headline)) else panic("it's listed")
  css("li:nth-child({row + 1}) {button}")
}

// It stays on one spot, as a hand does. `tab.click` would fail if the target moved away.
fn press_by(tab: BrowserTab, way: Str, target: Str) {
  box = tab.bounding_box(target)
  (x, y) = (box.x + box.width / 2.0, box.y + box.height / 2.0)
  match way {
    "click" => {
      tab.hover(target)
      tab.pointer_down()
      tab.pointer_up()
    }
    "double click" => {
      tab.point_at(css("main"), x, y)
      tab.double_click(css("main"))
    }
    else => for _ in 0..if way == "tap" { 1 } else { 2 } {
      tab.finger_down(css("main"), x, y)
      tab.finger_up()
    }
  }
}
