import json
import test_tabs { css, open_tab }
import ../helpers { captions, enter, held_names, open_saved, sample_holds }
import ../rules/sample

with test_tabs

const settings = css("#video-settings")

test "a length that's out of range, or would lose a keyframe, is refused with its reason" {
  tab = open_tab("/")
  tab.click(settings)
  enter(tab, "Length (s)", "22")
  expect tab.is_visible("That would cut off a keyframe. Move or delete it first.")
  enter(tab, "Length (s)", "301")
  expect tab.is_visible("A video can last from one frame to 300 seconds.")
  expect tab.value("Length (s)") == "24"
  enter(tab, "Length (s)", "22.5")
  expect tab.texts(settings) == ["22.50 s · 30 fps · 1080p"]
}

test "the playhead and the keyframes keep their moments at another rate" {
  tab = open_tab("/")
  tab.click("Keyframe 2")
  tab.click(settings)
  tab.type("Frames a second", "50")
  expect tab.texts(css(".clock")) == ["4.00 s frame 200"] and tab.value("Hold (s)") == "1"
}

test "the warnings follow the resolution and the tolerance" {
  tab = open_tab("/")
  tab.click(settings)
  tab.type("Resolution", "4K")
  expect tab.texts(css("li.is-wide small")) == ["The artwork is enlarged to as much as 160%."]
  enter(tab, "Soft above (%)", "0")
  expect tab.count(css("li.is-wide")) == 1
  enter(tab, "Soft above (%)", "160")
  expect tab.count(css("li.is-wide")) == 0
}

test "a video from a file that's over five minutes is never cut short, and is told why" {
  text = json.encode(sample.harbor()).replace(`"frame_count":720`, `"frame_count":18000`)
  tab = open_saved(text)
  if each(true, false) {
    tab.click(settings)
    tab.type("Frames a second", "25")
  } else {
    for button in ["Subjects", "Tour them all"] { tab.click(button) }
  }

  expect tab.texts(settings) == ["600.00 s · 30 fps · 1080p"]
  expect tab.is_visible("This video is longer than 300 seconds. Shorten it first.")
}

test "another rate or length leaves every keyframe holding its subject" {
  (field, text, summary) = each(
    ("Frames a second", "24", "24.00 s · 24 fps · 1080p"),
    ("Length (s)", "30", "30.00 s · 30 fps · 1080p"),
  )

  tab = open_tab("/")
  tab.click(settings)
  enter(tab, field, text)
  expect tab.texts(settings) == [summary] and held_names(tab) == sample_holds
  expect captions(tab)[1] == "Tall 1772 × 3150 at 1034, 3600"
  expect tab.count(css(".message"), showing: "Tall: Train is too large") == 1
}

test "the speed limit is a whole number from 10 to 1000" {
  (text, kept) =
    each(("9", "120"), ("10", "10"), ("99.5", "120"), ("1000", "1000"), ("1001", "120"))
  tab = open_tab("/")
  tab.click(settings)
  enter(tab, "Fast above (%)", text)
  tab.reload()
  tab.click(settings)
  expect tab.value("Fast above (%)") == kept
}
