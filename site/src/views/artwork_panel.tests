import test_tabs { css, open_tab, role }
import ../helpers { drag, enter, held_names, outline, shown }

with test_tabs

test "resizing takes the subjects and framings along, and Undo restores the form" {
  tab = open_tab("/")
  tab.click("Artwork")
  tab.type("Width (px)", "9000")
  enter(tab, "Height (px)", "4800")
  expect shown(tab).0 == "100 1800 2800 1575"
  tab.click("Subjects")
  tab.click(role(:button, "Cat"))
  expect outline(tab, ".subject.selected") == "6840 2835 200 200"
  tab.click("Artwork")
  tab.click("Undo")
  expect tab.value("Width (px)") == "18000"
}

test "a framing that its subject had pushed out is resized as it was set, and still holds it" {
  tab = open_tab("/")
  for button in ["Keyframe 4", "Subjects", role(:button, "Cat")] { tab.click(button) }
  enter(tab, "Height", "2700")
  expect shown(tab).0 == "11500 5670 4800 2700"
  tab.click("Artwork")
  enter(tab, "Width (px)", "36000")
  expect shown(tab).0 == "25400 5670 4800 2700" and held_names(tab)[3] == "Cat"
  tab.click("Subjects")
  expect outline(tab, ".subject.selected") == "27360 5670 800 2700"
}

test "a size that's blank or out of range changes nothing" {
  tab = open_tab("/")
  tab.click("Artwork")
  for mistake in ["", "99", "1000001", "big"] { enter(tab, "Width (px)", mistake) }
  expect tab.is_disabled("Undo")
}

test "a new plan is blank, and a sketch on it shows on the stage and in both previews" {
  tab = open_tab("/")
  tab.click("New")
  tab.click("Start")
  expect shown(tab) == ("0 625 12000 6750", "4101.563 625 3796.875 6750")
  expect tab.count(css("image")) == 0 and tab.is_visible("No warnings")
  drag(tab, (1200.4, 800.4), (12_200.0, 4000.4))
  expect tab.attribute(css(".preview.is-tall .pencil"), "points")
    == "1200,800 6699.6,2400 12000,4000"
  expect tab.count(css(".pencil")) == 3
  tab.click("Erase the sketch")
  expect tab.count(css(".pencil")) == 0
}

test "artwork that's too small to be sharp says so, and offers no Widen" {
  tab = open_tab("/")
  tab.click("New")
  tab.type("Width (px)", "1000000")
  enter(tab, "Height (px)", "100")
  expect tab.texts(css(".hopeless")) == ["Needs larger artwork", "Needs larger artwork"]
}
