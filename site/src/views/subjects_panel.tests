import test_tabs { BrowserTab, css, open_tab, role }
import ../helpers {
  drag, enter, held_names, open_with_subject, outline, panorama, preview_figures, rect,
  sample_holds, saved_timeline, scrub_to, settings, shown,
}
import ../rules/geometry { Artwork }

with test_tabs

fn open_subjects() -> BrowserTab {
  tab = open_tab("/")
  tab.click("Subjects")
  tab
}

test "a subject is marked, named, moved and held" {
  tab = open_subjects()
  drag(tab, (9200.0, 8300.0), (6800.0, 6000.0))
  expect tab.value("Name") == "Subject 6"
  enter(tab, "Name", " Ship ")
  enter(tab, "Name", "  ")
  drag(tab, (8000.0, 7000.0), (8100.0, 9500.0))
  expect outline(tab, ".subject.selected") == "6900 7300 2400 2300" and tab.value("Name") == "Ship"
  enter(tab, "Height", "1800")
  scrub_to(tab, 60)
  tab.click("Hold it at 2.00 s")
  expect shown(tab).0 == "5860 6940 4480 2520" and tab.value("Hold (s)") == "1"
  expect tab.texts(css(".held-name"))[..3] == ["Lighthouse", "Ship", "Balloon"]
}

test "a click selects a subject, and marks nothing" {
  tab = open_subjects()
  drag(tab, (8400.0, 1500.0), (8400.0, 1500.0))
  expect tab.value("Name") == "Balloon"
  drag(tab, (500.0, 500.0), (500.0, 500.0))
  expect tab.count(css(".subject.selected")) == 0 and tab.is_disabled("Undo")
}

test "a held subject that grows pushes both frames out, until it's reported" {
  tab = open_subjects()
  tab.click(role(:button, "Lighthouse"))
  enter(tab, "Width", "5400")
  expect shown(tab) == ("1300 3600 5600 3150", "1500 0 5400 9600")
  expect tab.count(css(".message"), showing: "Lighthouse is too large") == 0
  enter(tab, "Width", "5401")
  expect tab.count(css(".message"), showing: "Lighthouse is too large") == 1
}

test "deleting a subject keeps its keyframe and clears its warning" {
  tab = open_subjects()
  tab.click(role(:button, "Train"))
  tab.click("Delete")
  expect tab.is_visible("1 warning") and tab.count(css(".marker")) == 6
}

test "undoing a new subject takes its form away" {
  tab = open_subjects()
  tab.click("Add")
  expect tab.is_visible("Name")
  tab.click("Undo")
  expect tab.is_visible("5 subjects") and not tab.is_visible("Name")
}

test "a tour visits every subject" {
  tab = open_subjects()
  tab.click("Add")
  tab.click("Tour them all")
  expect tab.texts(css(".held-name"))[..6]
    == ["Lighthouse", "Balloon", "Train", "Cat", "Whale", "Subject 6"]
}

test "a tour of 99 subjects lengthens the video, and one of 100 is refused" {
  set_time_limit(240s)
  tab = open_subjects()
  for _ in 0..94 { tab.click("Add") }
  tab.click("Tour them all")
  toured = saved_timeline(tab)
  expect tab.texts(settings) == ["298.00 s · 30 fps · 1080p"]
  expect tab.count(css(".marker")) == 100
  for button in ["Subjects", "Add", "Tour them all"] { tab.click(button) }
  expect tab.is_visible("There are too many subjects for one video.")
  expect tab.count(css(".marker")) == 100 and saved_timeline(tab) == toured
}

test "a close-up that the page chooses has just enough room to be sharp on a phone" {
  tab = open_with_subject(panorama, rect(8000, 3000, 500, 600))
  tab.click(each("Tour them all", "Hold it at 0.00 s"))
  expect preview_figures(tab)
    == ["Wide 1920 × 1080 at 7290, 2760", "Tall 1081 × 1922 at 7709, 2339"]
  expect tab.value("Tall: more room") == "178" and tab.is_visible("No warnings")
}

test "on blank paper, the previews show the subjects themselves" {
  tab = open_tab("/")
  expect tab.count(css(".preview text")) == 0
  for button in ["New", "Start", "Subjects", "Add"] { tab.click(button) }
  expect tab.texts(css(".preview text")) == ["Subject 1", "Subject 1"]
  expect outline(tab, ".is-wide .block") == "5200 3200 1600 1600"
}

test "a box that's begun above the artwork ends where it's let go" {
  tab = open_with_subject(panorama, rect(0, 0, 10, 10))
  drag(tab, (5000.0, -2000.0), (6000.0, 1000.0))
  expect outline(tab, ".subject.selected") == "5000 0 1000 1000"
}

test "a drag that misses the artwork draws no subject and no frame" {
  tab = open_with_subject(panorama, rect(0, 0, 10, 10))
  for tool in ["Subjects", "Camera"] {
    tab.click(tool)
    drag(tab, (1000.0, -2000.0), (3000.0, -500.0))
  }

  expect tab.is_disabled("Undo")
}

test "a small subject's close-up is sharp on ordinary artwork" {
  tab = open_with_subject(Artwork { width: 4000, height: 3000 }, rect(1800, 1400, 300, 200))
  tab.click("Tour them all")
  expect preview_figures(tab) == ["Wide 1920 × 1080 at 990, 960", "Tall 1081 × 1922 at 1409, 539"]
  expect tab.value("Tall: more room") == "178" and tab.is_visible("No warnings")
}

test "a close-up that's still soft at two thirds of the largest frame stays there" {
  tab = open_with_subject(Artwork { width: 2400, height: 1800 }, rect(1050, 800, 300, 200))
  tab.click("Tour them all")
  expect preview_figures(tab)[0] == "Wide 1600 × 900 at 400, 450"
  expect tab.texts(css("li.is-wide small")) == ["The artwork is enlarged to as much as 120%."]
  expect tab.count(css("li.is-wide button", text: "Widen")) == 1
  expect tab.value("Tall: more room") == "100"
  expect tab.texts(css("li.is-tall .hopeless")) == ["Needs larger artwork"]
}

test "a subject that's moved is still held, and both frames go with it" {
  tab = open_subjects()
  tab.click(role(:button, "Cat"))
  if each(false, true) {
    drag(tab, (13_880.0, 5870.0), (12_880.0, 5870.0))
  } else {
    enter(tab, "Left", "12680")
  }

  tab.click("Keyframe 4")
  expect held_names(tab) == sample_holds
  expect preview_figures(tab)
    == ["Wide 2400 × 1350 at 11700, 5200", "Tall 759 × 1350 at 12500, 5200"]
}
