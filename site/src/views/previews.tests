import test_tabs { css, open_tab }
import ../helpers { outline, set_captions, shown }

with test_tabs

test "a band of 40 shades two fifths of just the tall preview, and survives a reload" {
  tab = open_tab("/")
  for button in ["New", "Start"] { tab.click(button) }
  before = shown(tab)
  expect before.1 == "4101.563 625 3796.875 6750" and tab.count(css(".band")) == 0
  set_captions(tab, 40)
  if each(true, false) { tab.reload() }
  expect shown(tab) == before and tab.count(css(".band")) == 1
  expect outline(tab, ".preview.is-tall .band") == "4101.563 4675 3796.875 2700"
  tab.click("Watch")
  expect outline(tab, "dialog .is-tall .band") == "4101.563 4675 3796.875 2700"
}
