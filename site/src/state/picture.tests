import json
import test_tabs { BrowserTab, becomes_true, css, open_tab, wait }
import ../helpers { open_saved, shown }
import ../rules/sample

with test_tabs

// A gray BMP file of 320 by 200 pixels.
fn gray_picture() -> List<u8> {
  var bytes: List<u8> = ['B', 'M']
  header: List<u32> = [54 + 320 * 200 * 3, 0, 54, 40, 320, 200, (24 << 16) | 1, 0, 0, 0, 0, 0, 0]
  for word in header { bytes.put_le32(word) }
  bytes.grow_by(320 * 200 * 3, 128)
  bytes
}

fn drop_on_stage(contents: [u8]) -> BrowserTab {
  tab = open_tab("/")
  tab.click("Artwork")
  tab.add_file("art.bmp", "image/bmp", contents)
  tab.drop_files(css("#stage"), ["art.bmp"])
  tab
}

fn answer(tab: BrowserTab, button: Str) {
  expect becomes_true(10s, () => tab.is_visible(button))
  tab.click(button)
  expect shows_picture(tab)
}

fn shows_picture(tab: BrowserTab) -> Bool {
  becomes_true(10s, () => tab.count(css("svg img")) == 3)
}

test "a full-size picture sets the artwork's size, and outlasts a reload" {
  tab = drop_on_stage(gray_picture())
  answer(tab, "Yes, use 320 × 200")
  expect tab.value("Width (px)") == "320" and tab.value("Height (px)") == "200"
  tab.reload()
  expect shows_picture(tab)
}

test "a small copy leaves the size alone, and Undo brings back a removed picture" {
  tab = drop_on_stage(gray_picture())
  answer(tab, "No, keep 18000 × 9600")
  expect shown(tab).0 == "200 3600 5600 3150"
  tab.click("Remove it")
  expect tab.count(css("svg img, image")) == 0
  tab.click("Undo")
  expect shows_picture(tab)
}

test "a file that isn't a picture is refused" {
  tab = drop_on_stage("words".bytes)
  expect becomes_true(10s, () => tab.has_text(css(".toast"), "That isn't a picture"))
  expect tab.is_disabled("Undo")
}

test "Undo brings back a removed picture after another tab has been opened" {
  tab = drop_on_stage(gray_picture())
  answer(tab, "No, keep 18000 × 9600")
  tab.click("Remove it")
  _ = open_tab("/")
  wait(1s)
  tab.click("Undo")
  expect shows_picture(tab)
}

test "a picture comes back with its plan, in every tab and for good, however it was set aside" {
  set_time_limit(120s)
  (away, back) = each(
    ("Remove it", "Undo"),
    ("New,Start", "Undo"),
    ("File,Open the sample", "Undo"),
    ("Undo", "Redo"),
  )

  here = drop_on_stage(gray_picture())
  answer(here, "No, keep 18000 × 9600")

  // After a reload, the picture is one that this tab has only read.
  if back == "Undo" {
    here.reload()
    expect shows_picture(here)
    here.click("Artwork")
  }

  for button in away.split(',') { here.click(button) }
  there = open_tab("/")
  wait(1s)
  here.click(back)
  expect shows_picture(here) and shows_picture(there)
  here.reload()
  expect shows_picture(here)
}

test "a visit clears a stored picture away only if the stored plan is known not to use it" {
  var pictured = sample.harbor()
  pictured.backdrop = :picture("picture/mine")
  (stored, is_kept) = each(
    (json.encode(sample.harbor()), false),
    (json.encode(pictured), true),
    (json.encode(pictured).replace("fps_30", "fps_120"), true),
  )

  tab = open_tab("/")
  tab.store(:local, "plan", stored)
  tab.store_file("picture/mine", gray_picture())
  tab.reload()
  wait(1s)
  expect (tab.stored_file("picture/mine") is not none) == is_kept
}

test "a missing picture shows as soon as another tab stores it" {
  var pictured = sample.harbor()
  pictured.backdrop = :picture("picture/mine")
  tab = open_saved(json.encode(pictured))
  wait(1s)
  expect tab.count(css("svg img")) == 0
  tab.store_file("picture/mine", gray_picture())
  expect shows_picture(tab)
}
