import csv
import json
import test_tabs { BrowserTab, css, open_tab, role }
import ../helpers {
  enter, exported, move_texts, open_saved, outline, preview_figures, rect, rectangles, set_captions,
  shown, timing, tower_plan,
}
import ../rules/exports { Row }
import ../rules/shot { Shot }

with test_tabs

test "a band of 40 shades two fifths of just the tall preview, and survives a reload" {
  tab = open_tab("/")
  for button in ["New", "Start"] { tab.click(button) }
  before = shown(tab)
  expect before.1 == "4101.563 625 3796.875 6750" and tab.count(css(".band")) == 0
  set_captions(tab, 40)
  if each(true, false) { tab.reload() }
  expect shown(tab) == before and tab.count(css(".band")) == 1
  expect outline(tab, ".preview.is-tall .band") == "4101.563 4675 3796.875 2700"
  tab.click("Watch")
  expect outline(tab, "dialog .is-tall .band") == "4101.563 4675 3796.875 2700"
}

fn open_tower_plan(percent: Int) -> BrowserTab {
  tab = open_saved(json.encode(tower_plan()))
  set_captions(tab, percent)
  tab
}

test "a band of 15 lowers two of the sample's tall frames, as one step of Undo" {
  tab = open_tab("/")
  (before, warnings) = (exported(tab), tab.texts(css(".message")))
  set_captions(tab, 15)
  after = exported(tab)
  (was, now) = (rectangles(before[1]), rectangles(after[1]))
  expect was[0] == "1034.063 3600.000 1771.875 3150.000"
  expect now[0] == "1034.063 3702.500 1771.875 3150.000"
  expect was[120] == "7767.188 420.000 1265.625 2250.000"
  expect now[120] == "7767.188 447.500 1265.625 2250.000"
  expect now[225..] == was[225..] and after[0] == before[0]
  expect warnings.size == 2 and tab.texts(css(".message")) == warnings
  tab.click("Undo")
  expect exported(tab) == before and tab.is_disabled("Undo")
}

test "the tower's tall frame goes down by just enough in every row, and comes back at 0" {
  (before, percent, top) = each(
    (0, 0, "2400.000"),
    (0, 7, "2400.000"),
    (7, 8, "2412.800"),
    (8, 25, "2780.000"),
    (25, 40, "3104.000"),
    (40, 0, "2400.000"),
  )

  tab = open_tower_plan(before)
  set_captions(tab, percent)
  files = exported(tab).map(it => rectangles(it))
  expect files[0] == List.filled(600, "4080.000 2400.000 3840.000 2160.000")
  expect files[1] == List.filled(600, "5392.500 {top} 1215.000 2160.000")
}

test "the tall frame is only lowered while the tower is held, and follows it down" {
  tab = open_tower_plan(25)
  tab.type("Keep in view", "Nothing")
  expect shown(tab).1 == "5392.5 2400 1215 2160"
  tab.type("Keep in view", "Tower")
  expect shown(tab).1 == "5392.5 2780 1215 2160"
  tab.click("Subjects")
  tab.click(role(:button, "Tower"))
  enter(tab, "Top", "3700")
  expect shown(tab).1 == "5392.5 2880 1215 2160"
}

test "the two sliders still set a lowered frame's size, and its place from left to right" {
  tab = open_tower_plan(25)
  tab.type("Tall: more room", "150")
  expect shown(tab).1 == "5088.75 1970 1822.5 3240"
  tab.type("Tall: more room", "100")
  tab.type("Tall: left or right", "10")
  expect shown(tab).1 == "5584.5 2780 1215 2160"
}

test "the tower is clear all through a move that keeps it, and after a keyframe splits that" {
  var made = tower_plan()
  made.timeline.set_shot_at(120, Shot { framing: rect(2160, 200, 7680, 4320), subject: 1 })
  made.timeline.hold_until(1, 150)
  tab = open_saved(json.encode(made))
  set_captions(tab, 25)
  if each(false, true) {
    tab.click("Watch")
    tab.type("Frame", "75")
    for button in ["Close", "Add a keyframe here"] { tab.click(button) }
    expect timing(tab).0 == [0, 75, 120]
  }

  file = exported(tab)[1]
  expect rectangles(file)[120] == "4785.000 1160.000 2430.000 4320.000"
  rows = csv.decode<Row>(file, ',')
  expect rows.size == 600
  for row in rows {
    expect row.y.units * 4 + row.height.units * 3 >= 4_400_000 * 4
  }
}

test "a move's speed and its warning follow the lowered frames" {
  var made = tower_plan()
  far = Shot { framing: rect(4080, 240, 3840, 2160), pace: :steady, pull_back: :off }
  made.timeline.set_shot_at(60, far)
  made.speed_limit = 110
  tab = open_saved(json.encode(made))
  expect move_texts(tab) == ["1.00 s move · Wide 56% · Tall 100%"] and tab.is_visible("No warnings")

  // The tall frame now travels 2540 pixels, and is 2160 high.
  set_captions(tab, 25)
  expect move_texts(tab) == ["1.00 s move · Wide 56% · Tall 118%"]
  expect tab.texts(css(".message"))
    == ["Tall: too fast from 1.00 s to 2.00 s Its speed reaches 118%."]
  tab.click("Slow down")
  expect timing(tab).0 == [0, 62] and tab.is_visible("No warnings")
}

test "the stage, the preview's figures, Watch and all three exports have the lowered frame" {
  tab = open_tower_plan(25)
  expect outline(tab, ".frame.is-tall") == "5392.5 2780 1215 2160"
  expect preview_figures(tab)
    == ["Wide 3840 × 2160 at 4080, 2400", "Tall 1215 × 2160 at 5393, 2780"]
  for button in ["Export", "Tall, 1080 × 1920", "Tall as CSV", "Both as JSON"] { tab.click(button) }
  expect tab.downloads()[0].text().lines()[1]
    == "0,0,5392.500,2780.000,1215.000,2160.000,6000.000,3860.000,88.8889"
  rows = json.parse(tab.downloads()[1].text()).at("tall").at("frames").decode<List<Row>>()
  expect "{rows[0].center_x} {rows[0].center_y}" == "6000.000 3860.000"
  for button in ["Copy tall for After Effects", "Close", "Watch"] { tab.click(button) }
  expect tab.copied()?.contains("\t0\t6000.000\t3860.000\t0\t") == true
  expect outline(tab, "dialog .is-tall .band") == "5392.5 4400 1215 540"
}
