import test_tabs { css, open_tab }
import ../helpers { enter, rounded, shown }

with test_tabs

test "the sample's warnings give their figures, and lead to their frames" {
  tab = open_tab("/")
  expect tab.is_visible("2 warnings")

  // The cat's tall frame is 1350 pixels high, and has to fill 1920. Frames 325 to 410 have fewer.
  expect tab.texts(css(".message")) == [
    "Tall: Train is too large to fit It's 5860 × 500, and the largest frame is 5400 × 9600.",
    "Tall: soft from 10.83 s to 13.67 s The artwork is enlarged to as much as 143%.",
  ]
  tab.click(css(".message", showing: "Train"))
  expect shown(tab).1 == "5210 0 5400 9600" and tab.count(css(".soft-mark")) == 0
  tab.click(css(".message", showing: "soft"))
  expect tab.texts(css(".is-tall .soft-mark")) == ["Soft 143%"]
}

test "Widen goes just far enough, and leaves the other version alone if that's sharp" {
  tab = open_tab("/")
  tab.click("Keyframe 4")
  tab.click("Widen")
  expect shown(tab).0 == "12700 5200 2400 1350" and rounded(shown(tab).1)[2] == 1086
  tab.click("Keyframe 3")
  tab.type("Keep in view", "Nothing")
  expect tab.is_visible("No warnings")
}

test "a wide frame is soft from one pixel under the video's width" {
  tab = open_tab("/")
  tab.click("Keyframe 4")
  enter(tab, "Width", "1919")
  expect tab.texts(css("li.is-wide small")) == ["The artwork is enlarged to as much as 101%."]
  tab.click(css("li.is-wide button", text: "Widen"))
  expect tab.value("Width") == "1920" and tab.count(css("li.is-wide")) == 0
}

test "on the graph, only the tall curve crosses the line, and just where it's shaded" {
  tab = open_tab("/")
  limit = tab.attribute(css(".graph line"), "y1")?.to_float() else panic("there's a line")
  first = tab.attribute(css(".graph rect"), "x")?.to_int() else panic("there's a shade")
  length = tab.attribute(css(".graph rect"), "width")?.to_int() else panic("there's a shade")
  for version in Version.all {
    curve = tab.attribute(css("polyline.is-{version.name}"), "points") else panic("there's a curve")
    for pair in curve.words() {
      (x, y) = pair.cut(',')
      frame = x.to_int() else panic("a frame")
      height = y?.to_float() else panic("a height")
      expect (height < limit) == (version == :tall and first <= frame < first + length)
    }
  }
}
