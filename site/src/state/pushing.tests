import test_tabs { css, open_tab }
import ../helpers { enter, held_names, move_texts, sample_holds, sample_moves, settings, timing }

with test_tabs

const switch = "Push later keyframes"

test "a typed hold or moment pushes the later keyframes and the end, up to five minutes" {
  tab = open_tab("/")
  tab.click(switch)
  enter(tab, "Hold (s)", "5")
  expect timing(tab) == ([0, 240, 345, 465, 630, 780], 840)
  expect move_texts(tab) == sample_moves and held_names(tab) == sample_holds

  tab.click("Keyframe 3")
  enter(tab, "At (s)", "10.5")
  expect timing(tab) == ([0, 240, 315, 435, 600, 750], 810)
  expect tab.texts(css(".move-speed")) == ["1.50 s move · Wide 75% · Tall 137%"]
  expect tab.count(css(".message", showing: "Tall: too fast from 9.00 s to 10.50 s")) == 1

  tab.click("Keyframe 1")
  enter(tab, "Hold (s)", "999")
  expect tab.value("Hold (s)") == "278"
  expect tab.texts(settings) == ["300.00 s · 30 fps · 1080p"]
  tab.click("Undo")
  expect timing(tab) == ([0, 240, 315, 435, 600, 750], 810)
}

test "pushing is off whenever the page opens, and isn't a step of Undo" {
  tab = open_tab("/")
  expect not tab.is_checked(switch)
  tab.click(switch)
  expect tab.is_checked(switch) and tab.is_disabled("Undo")
  tab.reload()
  expect not tab.is_checked(switch)
  enter(tab, "Hold (s)", "5")
  expect tab.value("Hold (s)") == "3.97" and timing(tab) == ([0, 120, 225, 345, 510, 660], 720)
}

test "the keyboard works the switch, and the shortcuts still work from it" {
  tab = open_tab("/")
  tab.press_in(switch, "space")
  expect tab.is_checked(switch) and tab.is_visible("Play")
  tab.press("k")
  expect tab.texts(css(".clock")) == ["4.00 s frame 120"]
}
