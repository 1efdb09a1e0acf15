import test_tabs { css, open_tab, wait }

test "Watch plays from the start, and closing it stops where it had got to" with test_tabs {
  tab = open_tab("/")
  tab.set_frame_rate(10)
  tab.click("Next keyframe")
  tab.click("Watch")
  expect tab.attribute(css("dialog .is-wide > svg"), "viewBox") == "200 3600 5600 3150"
  wait(8s)
  tab.click("Close")
  wait(3s)
  expect tab.value("At (s)") == "7.5"
}
