// Where a frame may be. Every frame that's shown or exported comes out of `Camera.fit`, though
// `band.lowered` may then take a tall one down.
import ./geometry { Artwork, Point, Rect, per_pixel }

// A frame of scale `s` is `across * s` wide and `down * s` high, unless it's the largest.
pub table Version | label: Str | across: Int | down: Int {
  wide            | "Wide"     | 16          | 9
  tall            | "Tall"     | 9           | 16
}

claim Version.wide.across == 16 and Version.wide.down == 9
claim Version.tall.across == 9 and Version.tall.down == 16

// The tightest wide frame is 16 by 9 pixels.
const least_scale = per_pixel

pub data Camera { artwork: Artwork, version: Version }

// The least scale at which a frame is as wide and as high as `rect`.
pub fn Version.scale_to_cover(self, rect: Rect) -> Int {
  max(rect.width.ceil_div(@across), rect.height.ceil_div(@down))
}

// The largest frame spans the artwork from edge to edge, so its other side may have to be rounded.
pub fn Camera.largest_width(self) -> Int {
  min(@artwork.bounds().width, @artwork.bounds().height * @version.across / @version.down)
}

pub fn Camera.largest_height(self) -> Int {
  min(@artwork.bounds().height, @artwork.bounds().width * @version.down / @version.across)
}

pub fn Camera.can_hold(self, subject: Rect) -> Bool {
  claim result == @truly_fits(subject)

  subject.width <= @largest_width() and subject.height <= @largest_height()
}

// Some true 16:9 or 9:16 rectangle inside the artwork has room for the subject. So one that's as
// broad as the subject mustn't be too high, and one that's as high mustn't be too broad.
pub spec fn Camera.truly_fits(self, subject: Rect) -> Bool {
  (width, height) = (@artwork.width * 1000, @artwork.height * 1000)
  subject.width <= width
    and subject.height <= height
    and subject.width * @version.down <= height * @version.across
    and subject.height * @version.across <= width * @version.down
}

// The largest frame's size in whole pixels, as a warning gives it.
pub fn Camera.room(self) -> (Int, Int) {
  claim every subject: Rect {
    if subject.width % 1000 == 0 and subject.height % 1000 == 0 {
      @truly_fits(subject)
        == (subject.width <= result.0 * 1000 and subject.height <= result.1 * 1000)
    }
  }

  (@largest_width() / per_pixel, @largest_height() / per_pixel)
}

// A frame has its version's shape, and shows nothing beyond the artwork's edge.
pub spec fn Camera.allows(self, frame: Rect) -> Bool {
  frame.width > 0
    and @has_shape(frame)
    and frame.x >= 0
    and frame.x + frame.width <= @artwork.width * 1000
    and frame.y >= 0
    and frame.y + frame.height <= @artwork.height * 1000
}

// The shape is exact, except that where one side spans the artwork, the other may be short by less
// than a thousandth of a pixel.
spec fn Camera.has_shape(self, frame: Rect) -> Bool {
  excess = frame.width * @version.down - frame.height * @version.across
  excess == 0
    or (frame.width == @artwork.width * 1000 and 0 < excess < @version.across)
    or (frame.height == @artwork.height * 1000 and 0 < -excess < @version.down)
}

// Returns the allowed frame that's nearest to the one asked for and has all of `subject` in it.
// If the subject is too large for that, the frame shows as much of it as any can.
pub fn Camera.fit(self, center: Point, scale: Int, subject: Rect? = none) -> Rect {
  claim @allows(result)
  claim min(scale * @version.across, @largest_width()) <= result.width <= @largest_width()
  claim if subject is some(held) and @artwork.bounds().contains(held) and @can_hold(held) {
    result.contains(held)
  }

  needed = if subject is some(held) { @version.scale_to_cover(held) } else { 0 }
  fitted = max(max(scale, needed), least_scale)
  width = min(fitted * @version.across, @largest_width())
  height = min(fitted * @version.down, @largest_height())

  var x = center.x - width / 2, y = center.y - height / 2
  if subject is some(held) {
    x = between(x, held.x, held.right() - width)
    y = between(y, held.y, held.bottom() - height)
  }

  bounds = @artwork.bounds()
  Rect { x: x.clamp(0, bounds.width - width), y: y.clamp(0, bounds.height - height), width, height }
}

// The same, for a frame that's asked for as a rectangle of any shape.
pub fn Camera.cover(self, wanted: Rect, subject: Rect? = none) -> Rect {
  @fit(wanted.center(), @version.scale_to_cover(wanted), subject: subject)
}

// The frame that shows the most of the artwork.
pub fn Camera.overview(self) -> Rect { @cover(@artwork.bounds()) }

fn between(value: Int, a: Int, b: Int) -> Int { value.clamp(min(a, b), max(a, b)) }

// "Too large" is never an excuse: it's only said when no allowed frame at all has room.
pub proof fn too_large_means_no_frame_has_room(camera: Camera, subject: Rect, frame: Rect) {
  require camera.allows(frame) and frame.contains(subject)
  claim camera.can_hold(subject)
}

// Fitting does no harm: a frame that already keeps the rules is left exactly as it was set.
pub proof fn a_good_frame_is_left_alone(camera: Camera, frame: Rect, subject: Rect?) {
  require camera.allows(frame) and frame.width >= least_scale * camera.version.across
  require if subject is some(held) { frame.contains(held) }
  claim camera.cover(frame, subject: subject) == frame
}
