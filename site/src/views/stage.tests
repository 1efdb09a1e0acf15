import test_tabs { css, open_tab }
import ../helpers { outline, shown }

with test_tabs

test "the stage outlines the frames that the previews show, and names the subjects" {
  tab = open_tab("/")
  expect (outline(tab, ".frame.is-wide"), outline(tab, ".frame.is-tall")) == shown(tab)
  expect tab.texts(css(".subject-name")) == ["Lighthouse", "Balloon", "Train", "Cat", "Whale"]
  expect tab.count(css(".framing")) == 6
  expect tab.attribute(css(".trail"), "d")?.starts_with("M3000 5175h0") == true
}
