import test_tabs { BrowserTab, becomes_true, css, open_blank_tab, open_tab }
import ../helpers { earlier_plan, enter, open_saved, settings, shown }

with test_tabs

fn open_file(tab: BrowserTab, text: Str) {
  tab.add_file("plan.json", "application/json", text)
  tab.click("File")
  tab.type(css(".file-menu input"), "plan.json")
}

test "a saved plan opens in another browser" {
  here = open_tab("/")
  enter(here, "Width", "6400")
  here.click("File")
  here.click("Save this plan")
  there = open_tab("/", browser: "laptop")
  open_file(there, here.downloads()[0].text())
  expect becomes_true(5s, () => there.value("Width") == "6400")
  there.click("File")
  there.click("Open the sample")
  expect there.value("Width") == "5600"
  there.click("Undo")
  expect there.value("Width") == "6400"
}

test "an earlier plan opens with the same keyframes and settings, and its tower fits" {
  tab = open_saved(earlier_plan)
  expect shown(tab).0 == "0 0 8888.888 5000"
  expect tab.texts(css(".message"))
    == ["Tall: soft from 7.07 s to 13.73 s The artwork is enlarged to as much as 178%."]
  tab.click("File")
  tab.click("Save this plan")
  expect tab.downloads()[0].text() == earlier_plan.trim()
    .replace(`"tolerance":100}`, `"tolerance":100},"speed_limit":120,"tall_captions":0`)
}

test "a file from before there was a speed limit opens with 120, whatever the limit was" {
  tab = open_saved(json.encode(sample.harbor()).replace(`"speed_limit":120`, `"speed_limit":50`))
  expect tab.is_visible("7 warnings")
  open_file(tab, earlier_plan)
  expect becomes_true(5s, () => shown(tab).0 == "0 0 8888.888 5000")
  tab.click(settings)
  expect tab.value("Fast above (%)") == "120"
}

test "an earlier file, the sample and a new plan open with no band, whatever the band was" {
  var banded = sample.harbor()
  banded.tall_captions = 15
  tab = open_saved(json.encode(banded))
  expect tab.count(css(".band")) == 1
  match each("file", "sample", "new") {
    "file" => open_file(tab, earlier_plan)
    "sample" => for button in ["File", "Open the sample"] { tab.click(button) }
    else => for button in ["New", "Start"] { tab.click(button) }
  }

  expect becomes_true(5s, () => tab.count(css(".band")) == 0)
  tab.click(settings)
  expect tab.value("Tall: captions (%)") == "0"
}

test "a file that breaks a plan's rules is refused" {
  (sound, damaged) = each(
    (`"arrives":120`, `"arrives":20`),
    (`"width":18000`, `"width":9000`),
    (`"x":200000`, `"x":9223372036854775807`),
    (`"x":1500000`, `"x":9223372036854775807`),
    (`"frame_count":720`, `"frame_count":18001`),
    (`"frame_count":720`, `"frame_count":719`),
    (`"tolerance":100`, `"tolerance":0`),
    (`"speed_limit":120`, `"speed_limit":9`),
    (`"tall_captions":0`, `"tall_captions":41`),
    (`"tall_height":100`, `"tall_height":318`),
    (`"timeline"`, `"time"`),
  )

  tab = open_tab("/")
  open_file(tab, json.encode(sample.harbor()).replace(sound, damaged))
  expect becomes_true(4s, () => tab.is_visible("That file isn't a plan, or it has been damaged."))
  expect tab.is_disabled("Undo")
}

test "a plan whose picture is elsewhere says so" {
  var elsewhere = sample.harbor()
  elsewhere.backdrop = :picture("picture/elsewhere")
  tab = open_tab("/")
  open_file(tab, json.encode(elsewhere))
  tab.click("Artwork")
  expect becomes_true(
    5s,
    () => tab.is_visible("This plan's picture isn't in this browser. Choose it again."),
  )
}

test "a stored plan that can't be read is replaced by the sample, with a notice" {
  tab = open_blank_tab()
  tab.store(:local, "plan", "[]")
  tab.visit("/")
  expect tab.is_visible("The plan that was saved here can't be read, so this is the sample.")
}

test "a keyframe that names a missing subject doesn't take hold of the next one that's added" {
  tab = open_saved(json.encode(sample.harbor()).replace(`"subject":1`, `"subject":6`))
  before = shown(tab)
  for button in ["Subjects", "Add"] { tab.click(button) }
  expect shown(tab) == before
}
