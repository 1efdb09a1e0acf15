import json
import random
import test_tabs { BrowserTab, css, open_tab, role, wait }
import ../helpers {
  enter, held_names, open_saved, rooms, sample_holds, saved_timeline, shown, tower_plan,
}
import ../rules/sample

with test_tabs

// Each drag below changes something here.
fn on_show(tab: BrowserTab) -> List<Text> {
  (wide, tall) = shown(tab)
  [wide, tall] + ["At (s)", "Tall: left or right", "Tall: more room"].map(it => tab.value(it))
}

test "any drag is saved if it's let go, and wholly taken back if it's interrupted" {
  set_time_limit(120s)
  (target, from, to, y) = each(
    (css("#stage"), 4000.0, 5000.0, 5000.0),
    (css("#lanes"), 10.0, 40.0, 40.0),  // The playhead follows, but stays within the first hold.
    (Text("Tall: left or right"), 30.0, 130.0, 8.0),
    (Text("Tall: more room"), 8.0, 100.0, 8.0),
  )

  is_interrupted = each(false, true)
  tab = open_tab("/")
  before = on_show(tab)
  tab.finger_down(target, from, y)
  tab.finger_move(target, to, y)
  during = on_show(tab)
  expect during != before

  if is_interrupted { tab.cancel_touch() } else { tab.finger_up() }
  wanted = if is_interrupted { before } else { during }
  expect on_show(tab) == wanted and tab.is_disabled("Undo") == is_interrupted
  tab.reload()
  tab.click("Keyframe 1")
  expect on_show(tab) == wanted
}

test "a click that slips changes nothing, on anything that can be dragged" {
  set_time_limit(120s)

  // In the longest video, one pixel of the timeline is several frames.
  var long = sample.harbor()
  long.timeline = long.timeline.with_length(9000) else panic("that's five minutes")
  long.timeline.slide(5, 4000)
  tab = open_saved(json.encode(long))
  for tool in ["Artwork", "Subjects", "Camera"] {
    tab.click(tool)
    for part in [".marker:last-child button", ".marker:last-child .hold-end", "#stage"] {
      box = tab.bounding_box(css(part))
      (x, y) = (box.x + box.width / 2.0, box.y + box.height / 2.0)
      for slip in [-2.0, 2.0] {
        tab.point_at(css("main"), x, y)
        tab.pointer_down()
        tab.point_at(css("main"), x + slip, y + 1.0)
        tab.pointer_up()
        expect (part, tab.is_disabled("Undo")) == (part, true)
      }
    }
  }
}

test "Undo brings back the plan from before New and a long sketch, and Redo the sketch" {
  set_time_limit(480s)
  tab = open_tab("/")
  tab.click("Subjects")
  tab.click(role(:button, "Cat"))
  enter(tab, "Name", "Kitten")
  for button in ["New", "Start"] { tab.click(button) }
  tab.point_at(css("#stage"), 1000.0, 1000.0)
  for stroke in 0..205 {
    tab.pointer_down()
    tab.point_at(css("#stage"), if stroke % 2 == 0 { 5000.0 } else { 1000.0 }, 1000.0)
    tab.pointer_up()
  }

  for _ in 0..206 { tab.press("ctrl+z") }
  expect held_names(tab) == ["Lighthouse", "Balloon", "Train", "Kitten", "Whale", ""]
  tab.press("ctrl+z")
  expect held_names(tab) == sample_holds and tab.is_disabled("Undo")
  for _ in 0..207 { tab.press("ctrl+shift+z") }
  expect tab.count(css("#stage .pencil")) == 205 and tab.is_disabled("Redo")
}

fn hold_key(tab: BrowserTab, slider: Str, key: Str, repeats: Int) {
  tab.focus(slider)
  tab.key_down(key)
  for _ in 0..repeats { tab.key_repeat(key) }
  tab.key_up(key)
}

test "one hold of a key on a slider is one step of Undo, and each separate press is another" {
  set_time_limit(120s)
  tab = open_tab("/")
  tab.click("Subjects")
  tab.click(role(:button, "Cat"))
  for button in ["Delete", "Camera"] { tab.click(button) }
  hold_key(tab, "Tall: more room", "right", 220)
  expect tab.value("Tall: more room") == "317"
  expect saved_timeline(tab).keyframes[0].shot.tall_height == 317
  tab.click("Undo")
  expect tab.value("Tall: more room") == "100" and held_names(tab)[3] == ""
  tab.click("Undo")
  expect held_names(tab) == sample_holds and tab.is_disabled("Undo")

  for _ in 0..3 { tab.press_in("Tall: more room", "right") }
  for value in ["102", "101", "100"] {
    tab.click("Undo")
    expect tab.value("Tall: more room") == value
  }
}

test "holds of a key on two keyframes' sliders are two steps of Undo" {
  tab = open_tab("/")
  hold_key(tab, "Tall: more room", "right", 9)
  tab.click("Keyframe 2")
  hold_key(tab, "Tall: more room", "right", 4)
  expect rooms(tab)[..2] == [110, 105]
  tab.click("Undo")
  expect rooms(tab)[..2] == [110, 100]
  tab.click("Undo")
  expect rooms(tab)[..2] == [100, 100] and tab.is_disabled("Undo")
}

test "a held key begins another step of Undo if anything else has been saved or begun" {
  set_time_limit(120s)
  (between, undone) = each(("nothing", 100), ("change", 102), ("redo", 102), ("press", 102))
  tab = open_tab("/")
  hold_key(tab, "Tall: more room", "right", 1)
  match between {
    "change" => enter(tab, "Left", "100")
    "redo" => for button in ["Undo", "Redo"] { tab.click(button) }
    "press" => tab.click("Keyframe 1")
    else => {}
  }

  // The key is down already when the slider gets the focus back.
  tab.focus("Play")
  tab.key_down("up")
  tab.focus("Tall: more room")
  for _ in 0..3 { tab.key_repeat("up") }
  tab.key_up("up")
  expect rooms(tab)[0] == 105
  tab.click("Undo")
  expect rooms(tab)[0] == undone
}

test "a slide that follows a held key is a step of its own" {
  set_time_limit(120s)
  tab = open_tab("/")
  tab.focus("Tall: more room")
  tab.key_down("right")
  tab.key_repeat("right")
  if each(true, false) {
    tab.click("Tall: more room")
    tab.key_up("right")
  } else {
    tab.key_up("right")
    tab.type("Tall: more room", "200")
  }

  expect rooms(tab)[0] > 102
  tab.click("Undo")
  expect rooms(tab)[0] == 102
}

test "Undo reaches each of the last 5,000 steps" {
  set_time_limit(600s)

  // A video of one frame is the quickest to draw.
  var brief = tower_plan()
  brief.timeline.hold_until(0, 0)
  brief.timeline = brief.timeline.with_length(1) else panic("its keyframe is at frame 0")
  tab = open_saved(json.encode(brief))
  tab.focus("Tall: more room")
  var plans = [tab.stored(:local, "plan")].list()
  for step in 0..5000 {
    tab.press(if step / 200 % 2 == 0 { "right" } else { "left" })
    plans.push(tab.stored(:local, "plan"))
  }

  for step in reverse 0..5000 {
    tab.press("ctrl+z")
    expect plans[step] != plans[step + 1] and tab.stored(:local, "plan") == plans[step]
  }
}

const sliders: List<Text> = ["Tall: left or right", "Tall: more room"]

fn slider_values(tab: BrowserTab) -> List<Text> { sliders.map(it => tab.value(it)) }

test "in drawn runs, each hold of a key that moves a slider is one step of Undo and of Redo" {
  set_time_limit(240s)
  var dice = random.new(u64(each(0..4)))
  tab = open_tab("/")
  var steps = [slider_values(tab)].list(), at = 0
  for _ in 0..30 {
    match dice.below(5) {
      0 => {
        tab.press("ctrl+z")
        at = max(at - 1, 0)
      }
      1 => {
        tab.press("ctrl+shift+z")
        at = min(at + 1, steps.size - 1)
      }
      else => {
        key = ["left", "right", "up", "down", "home", "end"][dice.below(6)]
        hold_key(tab, sliders[dice.below(2)], key, dice.below(4))
        if slider_values(tab) != steps[at] {
          steps.truncate(at + 1)
          steps.push(slider_values(tab))
          at += 1
        }
      }
    }

    expect slider_values(tab) == steps[at]
    expect tab.is_enabled("Undo") == (at > 0) and tab.is_enabled("Redo") == (at < steps.size - 1)
  }
}

test "a slider that's dragged while the video plays pauses it, and is saved when it's let go" {
  set_time_limit(120s)
  slider = sliders[each(0..2)]
  tab = open_tab("/")
  tab.set_frame_rate(10)
  enter(tab, "Hold (s)", "3")
  tab.point_at(slider, 36.0, 8.0)
  tab.pointer_down()
  tab.pointer_up()
  first = tab.value(slider)
  tab.press("space")
  wait(500ms)
  expect tab.is_visible("Pause")

  tab.pointer_down()
  tab.point_at(slider, 128.0, 8.0)
  second = tab.value(slider)
  wait(4s)
  tab.pointer_up()
  expect tab.is_visible("Play") and tab.is_visible(css("h2", text: "Keyframe 1"))
  expect second != first and tab.value(slider) == second
  expect open_tab("/").value(slider) == second

  tab.click(css("#stage"))
  tab.click("Keyframe 1")
  tab.press("right")
  expect tab.value(slider) == second
  tab.click("Undo")
  expect tab.value(slider) == first
}

// The plan that's shown and exported, as File gives it.
fn plan_on_show(tab: BrowserTab) -> Text? {
  for button in ["File", "Save this plan"] { tab.click(button) }
  tab.downloads().last()?.text()
}

test "whatever happens in the middle of a drag, the plan on show afterward is the saved one" {
  set_time_limit(240s)
  (target, from, to, y) = each(
    (Text("Tall: more room"), 8.0, 100.0, 8.0),
    (Text("Tall: left or right"), 30.0, 130.0, 8.0),
    (css("#stage"), 4000.0, 5000.0, 5000.0),
    (css("#lanes"), 10.0, 40.0, 40.0),
  )

  is_touch = each(false, true)
  tab = open_tab("/")
  tab.set_frame_rate(4)
  for (button, key) in [
    (Text("Next keyframe"), "enter"),
    (Text("Next keyframe"), "k"),
    (Text("Play"), "enter"),
    (Text("Play"), "space"),
    (Text("Watch"), "enter"),
    (Text("New"), "enter"),
    (css(".message", showing: "Train"), "enter"),
  ] {
    tab.store(:local, "plan", json.encode(sample.harbor()))
    tab.click("Keyframe 1")
    if is_touch {
      tab.finger_down(target, from, y)
      tab.finger_move(target, to, y)
    } else {
      tab.point_at(target, from, y)
      tab.pointer_down()
      tab.point_at(target, to, y)
    }

    tab.press_in(button, key)
    wait(2s)
    if is_touch { tab.finger_up() } else { tab.pointer_up() }
    if tab.count(css("dialog")) > 0 { tab.press("escape") }
    expect (button, key, plan_on_show(tab)) == (button, key, tab.stored(:local, "plan"))
  }
}
