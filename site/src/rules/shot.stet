// What a keyframe asks for, and how its tall frame is derived from its wide one.
import json { Json }
import ./camera { Camera }
import ./geometry { Point, Rect, SavedRect }
import ./move { Pace, PullBack }

// This is (16/9)² rounded up, which lets the tall frame be as broad as the wide one.
pub const most_tall_height = 317

pub type TallShift = Int where -100 <= it <= 100
pub type TallHeight = Int where 100 <= it <= most_tall_height

// Every setting of the two sliders, in rising order.
pub const tall_shifts: List<Int> = List.filled_by(201, i => i - 100)
pub const tall_heights: List<Int> = List.filled_by(most_tall_height - 99, i => i + 100)

pub data Shot is Json {
  framing: SavedRect,             // The wide frame, before it makes room for the subject.
  subject: Int? = none,           // The id of the subject that's held.
  tall_shift: TallShift = 0,      // Sideways, as a percentage of half the wide frame's width.
  tall_height: TallHeight = 100,  // A percentage of the wide frame's height.
  pace: Pace = :eased,            // These two describe the move that arrives here.
  pull_back: PullBack = :full,
}

// `held` is the area of the subject that this shot holds.
pub fn Shot.frame(self, camera: Camera, held: Rect?) -> Rect {
  claim camera.allows(result) and result.width <= camera.largest_width()
  claim if held is some(area) and camera.artwork.bounds().contains(area) and camera.can_hold(area) {
    result.contains(area)
  }

  claim camera.cover(result, subject: held) == result

  claim if camera.version == :tall {
    wide_height = Camera { ..camera, version: :wide }.cover(@framing, subject: held).height
    result.width == tall_width(camera, wide_height * @tall_height, held)
  }

  wide = Camera { ..camera, version: :wide }.cover(@framing, subject: held)
  if camera.version == :wide { return wide }

  x = (held else wide).center().x + wide.width * @tall_shift / 200
  scale = (wide.height * @tall_height).ceil_div(100 * camera.version.down)

  // A broad subject gets a tenth of its width to spare, so that it doesn't touch a phone's edges.
  airy = ((held?.width else 0) * 11).ceil_div(10 * camera.version.across)
  camera.fit(Point { x, y: wide.center().y }, max(scale, airy), subject: held)
}

// `room` is the wide frame's height times the setting of "Tall: more room".
pub spec fn tall_width(camera: Camera, room: Int, held: Rect?) -> Int {
  for_subject = if held is some(area) {
    max((area.width * 11).ceil_div(90), area.height.ceil_div(16))
  } else {
    0
  }

  min(max(max(room.ceil_div(1600), for_subject), 1000) * 9, camera.largest_width())
}

pub proof fn tall_width_grows(camera: Camera, less: Int, more: Int, held: Rect?) {
  require less <= more
  claim tall_width(camera, less, none)
    <= tall_width(camera, less, held)
    <= tall_width(camera, more, held)
}
