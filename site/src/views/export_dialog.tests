import json
import test_tabs { css, open_tab }
import ../helpers { enter, rectangles, scrub_to, settings, shown }

with test_tabs

fn numbers(rectangle: Str) -> List<F64> {
  rectangle.words().list().map(word => word.to_float() else panic("a number"))
}

test "the table shows the chosen version's values" {
  tab = open_tab("/")
  tab.click("Export")
  expect tab.is_visible("2 warnings left")
  expect tab.texts(css("tbody tr")).has("0 0.000 200.000 3600.000 5600.000 3150.000 34.29")
  tab.click("Tall, 1080 × 1920")
  expect tab.texts(css("tbody tr")).has("1 0.033 1034.063 3600.000 1771.875 3150.000 60.95")
}

test "each version's file has what its preview shows in the middle of a move" {
  tab = open_tab("/")
  scrub_to(tab, 450)
  (wide, tall) = shown(tab)
  tab.click("Export")
  tab.click("Wide as CSV")
  tab.click("Tall, 1080 × 1920")
  tab.click("Tall as CSV")
  expect tab.downloads().map(file => file.name) == ["wide.csv", "tall.csv"]
  for index, preview in [wide, tall] {
    text = tab.downloads()[index].text()
    expect text.lines().size == 721
    expect numbers(rectangles(text)[450]) == numbers(preview)
  }

  tab.click("Copy tall for After Effects")
  expect tab.copied()?.contains("\t0\t1920.000\t5175.000\t0\t") == true
}

test "the table, the files and the clipboard follow the video's settings" {
  tab = open_tab("/")
  tab.click(settings)
  tab.type("Frames a second", "50")
  tab.type("Resolution", "4K")
  tab.press("escape")
  for button in ["Export", "Wide, 3840 × 2160", "Wide as CSV", "Both as JSON"] { tab.click(button) }
  expect tab.screen().contains("1,200 frames at 50 fps")
  expect tab.texts(css("tbody tr")).has("1 0.020 200.000 3600.000 5600.000 3150.000 68.57")
  expect tab.downloads()[0].text().lines()[2]
    == "1,0.02,200.000,3600.000,5600.000,3150.000,3000.000,5175.000,68.5714"
  expect tab.downloads()[1].text().contains(`"frames_per_second":50,"wide":{"width":3840,`)

  tab.click("Copy wide for After Effects")
  copied = tab.copied() else panic("the keyframes were copied")
  expect copied.contains("\tUnits Per Second\t50\r\n")
  expect copied.contains("\t1\t68.5714\t68.5714\t100\t")
}

test "the longest video exports all its frames" {
  set_time_limit(120s)
  tab = open_tab("/")
  tab.click(settings)
  enter(tab, "Length (s)", "300")
  tab.type("Frames a second", "60")
  tab.press("escape")
  tab.click("Export")
  tab.click("Both as JSON")
  text = tab.downloads()[0].text()
  file = json.parse(text)
  for version in Version.all {
    expect file.at(version.name).at("frames").decode<List<exports.Row>>().size == 18_000
  }
}
