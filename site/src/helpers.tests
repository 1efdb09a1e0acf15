import json
import test_tabs { BrowserTab, css, open_blank_tab, role }
import ./rules/geometry { Artwork, Point, Rect }
import ./rules/plan { Plan, Subject }
import ./rules/shot { Shot }
import ./rules/timeline { Keyframe, Timeline }

// These take whole pixels.
pub fn point(x: Int, y: Int) -> Point { Point { x: x * 1000, y: y * 1000 } }

pub fn rect(x: Int, y: Int, width: Int, height: Int) -> Rect {
  Rect { x: x * 1000, y: y * 1000, width: width * 1000, height: height * 1000 }
}

// A part of any artwork, as shares of its sides. With i8 shares, it can also be inside out.
pub data Patch<Share = u8> { x: Share, y: Share, width: Share, height: Share }

// A share of `whole` is a whole side. The rectangle may be empty, or over the artwork's edge.
pub fn Patch.scaled_to<Share: Number>(self, artwork: Artwork, whole: Int) -> Rect {
  bounds = artwork.bounds()
  Rect {
    x: part_of(bounds.width, F64(@x), whole),
    y: part_of(bounds.height, F64(@y), whole),
    width: part_of(bounds.width, F64(@width), whole),
    height: part_of(bounds.height, F64(@height), whole),
  }
}

fn part_of(side: Int, share: F64, whole: Int) -> Int { side * share.to_int_clamped() / whole }

// From one pixel to all of the artwork, and always inside it.
pub fn Patch.on<Share: Number>(self, artwork: Artwork) -> Rect {
  artwork.place(@scaled_to(artwork, 255))
}

pub const gull = 1
pub const train = 2

// A ten-second video at 30 frames a second. Each shot arrives three seconds after the last, and is
// held for one. The train is too broad for any tall frame.
pub fn plan_of(shots: [Shot]) -> Plan {
  keyframes = List.filled_by(shots.size, i => Keyframe {
    arrives: i * 90,
    leaves: i * 90 + 30,
    shot: shots[i],
  })

  line = Timeline.of(:fps_30, 300, keyframes) else panic("one to four shots fit")
  var made = Plan(Artwork { width: 16_000, height: 9600 }, line)
  made.set_subject(gull, "Gull", rect(2000, 2000, 400, 300))
  made.set_subject(train, "Train", rect(8000, 6000, 6400, 500))
  made
}

// Twenty seconds, with a steady pan of two frames' widths from frame 30 to frame 60.
pub fn quick_pan() -> Plan {
  far = Shot { framing: rect(8000, 0, 4000, 2250), pace: :steady, pull_back: :off }
  line = Timeline.of(:fps_30, 600, [
    Keyframe { arrives: 0, leaves: 30, shot: Shot { framing: rect(0, 0, 4000, 2250) } },
    Keyframe { arrives: 60, leaves: 60, shot: far },
  ])

  Plan(Artwork { width: 20_000, height: 9000 }, line else panic("they're in order"))
}

// Twenty seconds at rest on a tower, whose foot is 160 pixels above the bottom of both frames.
pub fn tower_plan() -> Plan {
  var made = Plan.blank(Artwork { width: 12_000, height: 8000 })
  made.set_subject(1, "Tower", rect(5700, 3600, 600, 800))
  made.timeline.set_shot_at(0, Shot { framing: rect(4080, 2400, 3840, 2160), subject: 1 })
  made
}

// The page saved this when its largest wide frame fell just short of the artwork's edges.
pub const earlier_plan: Str = embed "earlier_plan.json"

pub const panorama = Artwork { width: 20_000, height: 5000 }
pub const upright = Artwork { width: 4000, height: 12_000 }

pub fn open_saved(text: Str) -> BrowserTab {
  tab = open_blank_tab()
  tab.store(:local, "plan", text)
  tab.visit("/")
  tab
}

pub fn saved_timeline(tab: BrowserTab) -> Timeline {
  text = tab.stored(:local, "plan") else panic("a plan has been saved")
  json.try_decode<Plan>(text)?.timeline else panic("it can be read")
}

// The frames at which the saved plan's keyframes arrive, and how many frames it has.
pub fn timing(tab: BrowserTab) -> (List<Int>, Int) {
  line = saved_timeline(tab)
  (line.keyframes.map(it => it.arrives), line.frame_count)
}

// Each keyframe's "Tall: more room".
pub fn rooms(tab: BrowserTab) -> List<Int> {
  saved_timeline(tab).keyframes.map(it => it.shot.tall_height)
}

// The wide and the tall version's CSV files.
pub fn exported(tab: BrowserTab) -> List<Text> {
  for button in ["Export", "Wide as CSV", "Tall, 1080 × 1920", "Tall as CSV", "Close"] {
    tab.click(button)
  }

  tab.downloads().last_items(2).map(file => file.text())
}

// How many rows they have, under their headers.
pub fn exported_rows(tab: BrowserTab) -> List<Int> {
  exported(tab).map(text => text.lines().size - 1)
}

// These two read the rows of such a file as they're written. A rectangle is "x y width height".
pub fn rectangles(file: Str) -> List<Text> { cells_of(file)[1..].map(row => row[2..6].join(" ")) }

pub fn column(file: Str, name: Str) -> List<Text> {
  rows = cells_of(file)
  index = rows[0].find(name) else panic("the header has that column")
  rows[1..].map(row => row[index])
}

fn cells_of(file: Str) -> List<List<Str>> { file.lines().map(line => line.split(',').list()) }

// A blank plan with one subject, which is called Tower and is selected.
pub fn open_with_subject(artwork: Artwork, area: Rect) -> BrowserTab {
  var made = Plan.blank(artwork)
  made.set_subject(1, "Tower", area)
  tab = open_saved(json.encode(made))
  tab.click("Subjects")
  tab.click(role(:button, "Tower"))
  tab
}

// The parts of the artwork that the wide and the tall preview show, each as "x y width height".
pub fn shown(tab: BrowserTab) -> (Text, Text) {
  wide = tab.attribute(css(".preview.is-wide > svg"), "viewBox") else panic("it has a viewBox")
  tall = tab.attribute(css(".preview.is-tall > svg"), "viewBox") else panic("it has a viewBox")
  (wide, tall)
}

// Where a rectangle is drawn on the stage, in the same form.
pub fn outline(tab: BrowserTab, selector: Str) -> Text {
  ["x", "y", "width", "height"].map(name => tab.attribute(css(selector), name) else "?").join(" ")
}

// The figures under the wide and the tall preview.
pub fn preview_figures(tab: BrowserTab) -> List<Text> { tab.texts(css(".preview figcaption")) }

// The name of the subject that each keyframe holds, which is empty if it holds none.
pub fn held_names(tab: BrowserTab) -> List<Text> { tab.texts(css(".held-name")) }

pub const sample_holds: List<Text> = ["Lighthouse", "Balloon", "Train", "Cat", "Whale", ""]

// What the Camera panel says of each move, on the keyframe that ends it.
pub fn move_texts(tab: BrowserTab) -> List<Text> {
  var texts = List<Text>()
  for number in 1..=tab.count(css(".marker")) {
    tab.press_in("Keyframe {number}", "enter")
    texts.append(tab.texts(css(".move-speed")))
  }

  texts
}

pub const sample_moves: List<Text> = [
  "3.00 s move · Wide 59% · Tall 108%",
  "2.50 s move · Wide 45% · Tall 82%",
  "3.00 s move · Wide 96% · Tall 90%",
  "4.00 s move · Wide 101% · Tall 102%",
  "4.00 s move · Wide 51% · Tall 41%",
]

// Drags between two of the artwork's pixels, and leaves the pointer down.
pub fn pull(tab: BrowserTab, from: (F64, F64), to: (F64, F64)) {
  tab.point_at(css("#stage"), from.0, from.1)
  tab.pointer_down()
  tab.point_at(css("#stage"), (from.0 + to.0) / 2.0, (from.1 + to.1) / 2.0)
  tab.point_at(css("#stage"), to.0, to.1)
}

pub fn drag(tab: BrowserTab, from: (F64, F64), to: (F64, F64)) {
  pull(tab, from, to)
  tab.pointer_up()
}

// Reads "x y width height" to the nearest pixel, since a pointer's position isn't exact.
pub fn rounded(numbers: Str) -> List<Int> {
  numbers.words()
    .list()
    .map(word => (word.to_float() else panic("a number")).round().to_int_clamped())
}

pub fn enter(tab: BrowserTab, field: Str, text: Str) {
  tab.type(field, text)
  tab.press("enter")
}

// The button that opens the video's settings, and sums them up.
pub const settings = css("#video-settings")

// Opens the video's settings if the field isn't showing, and types in it without pressing Enter.
pub fn type_in(tab: BrowserTab, field: Str, text: Str) {
  if not tab.is_visible(field) { tab.click(settings) }
  tab.type(field, text)
}

pub fn set_captions(tab: BrowserTab, percent: Int) {
  tab.click(settings)
  enter(tab, "Tall: captions (%)", "{percent}")
  tab.press("escape")
}

// Where one of the sample's 720 frames is along the lanes.
pub fn x_of(tab: BrowserTab, frame: Int) -> F64 {
  tab.bounding_box(css("#lanes")).width * F64(frame) / 720.0
}

// Clicks the ruler there.
pub fn scrub_to(tab: BrowserTab, frame: Int) {
  tab.point_at(css("#lanes"), x_of(tab, frame), 10.0)
  tab.pointer_down()
  tab.pointer_up()
}
