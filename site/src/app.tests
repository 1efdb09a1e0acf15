import test_tabs { css, open_tab, wait }

with test_tabs

test "each tool fits a phone and a small laptop" {
  tab = open_tab("/")
  for (width, height) in [(360, 740), (1024, 680)] {
    tab.resize(width, height)
    for tool in ["Artwork", "Subjects", "Camera"] {
      tab.click(tool)
      expect not tab.overflows_horizontally(css("html, .panel-area"))
    }
  }
}

test "the notice after a tour leaves the warnings clear" {
  tab = open_tab("/")
  tab.resize(1440, 900)
  for button in ["Subjects", "Tour them all"] { tab.click(button) }
  expect not tab.bounding_box(css(".toast")).overlaps(tab.bounding_box(css(".warning-area")))
}

test "notices leave the warnings and Undo clear in any window, even when they pile up" {
  set_time_limit(120s)
  tab = open_tab("/")
  (width, height) = each((390, 840), (860, 1200), (861, 680), (1920, 1080))
  tab.resize(width, height)
  for _ in 0..2 {
    for button in ["Subjects", "Tour them all"] { tab.click(button) }
  }

  // In a narrow window, this scrolls down to the warnings.
  tab.focus(css(".message"))
  wait(1s)
  expect tab.count(css(".toast")) > 0
  for notice in tab.bounding_boxes(css(".toast")) {
    expect not notice.overlaps(tab.bounding_box(css(".warning-area")))
    expect not notice.overlaps(tab.bounding_box("Undo"))
  }
}

test "no column of the export is cut off" {
  tab = open_tab("/")
  tab.click("Export")
  expect tab.bounding_box(css("table")).width < tab.bounding_box(css("dialog")).width
}

test "nothing that's done at random breaks the page" {
  set_time_limit(180s)
  open_tab("/").run_random_steps(150)
}
