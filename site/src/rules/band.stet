// The strip along the bottom of a tall frame, which a phone covers with captions and buttons.
import ./geometry { Artwork, Point, Rect, SavedRect }

// The band's height, as a percentage of the frame's.
pub type Percent = Int where 0 <= it <= 40, "must be from 0 to 40"

// Its height is rounded up, so that whatever is above it is clear of the exact band too.
pub fn area(frame: Rect, percent: Percent) -> Rect {
  height = (frame.height * percent).ceil_div(100)
  Rect { ..frame, y: frame.bottom() - height, height }
}

// Takes a frame down until its subject is above the band. It stops short rather than cut anything
// off the subject's top, or go past the artwork's edge.
pub fn lowered(frame: Rect, subject: Rect?, percent: Percent, artwork: Artwork) -> Rect {
  Rect { ..frame, y: frame.y + descent(frame, subject, percent, artwork) }
}

fn descent(frame: SavedRect, subject: SavedRect?, percent: Percent, artwork: Artwork) -> Int {
  // So a claim about a frame's width doesn't depend on these sums.
  claim never panics
  claim terminates

  kept = subject else return 0
  if percent == 0 { return 0 }
  covered = kept.bottom() - area(frame, percent).y
  room = min(kept.y - frame.y, artwork.bounds().bottom() - frame.bottom())
  max(min(covered, room), 0)
}

// How much of the subject's height is below the band's top. It's times 100, which makes it exact.
pub fn covered_height(subject: Rect, frame: Rect, percent: Percent) -> Int {
  top = frame.y * 100 + frame.height * (100 - percent)
  (subject.bottom() * 100 - top).clamp(0, subject.height * 100)
}

// A subject is clear just if it's above what's shaded, which is the bottom of the frame.
pub proof fn shading_is_the_band(frame: Rect, percent: Percent, subject: Rect) {
  require area(frame, percent) returns _

  spec shaded = area(frame, percent)
  claim shaded.x == frame.x and shaded.width == frame.width
  claim shaded.y + shaded.height == frame.y + frame.height
  claim (depth_in_band(subject, frame, percent) <= 0) == (subject.y + subject.height <= shaded.y)
}

pub proof fn goes_down_just_enough(
  frame: Rect,
  subject: Rect?,
  percent: Percent,
  artwork: Artwork,
) {
  require lowered(frame, subject, percent, artwork) returns _
  claim is_lowered(frame, lowered(frame, subject, percent, artwork), subject, percent, artwork)
}

// Whatever part of the subject was in view still is, even if it's too large to fit.
pub proof fn crops_no_more(
  frame: Rect,
  subject: Rect,
  percent: Percent,
  artwork: Artwork,
  point: Point,
) {
  require lowered(frame, subject, percent, artwork) returns _
  require shows(subject, point) and shows(frame, point)
  claim shows(lowered(frame, subject, percent, artwork), point)
}

spec fn shows(rect: Rect, point: Point) -> Bool {
  rect.x <= point.x <= rect.x + rect.width and rect.y <= point.y <= rect.y + rect.height
}

// How far the subject's bottom is below the band's top, times 100. At 0 or less, it's clear.
pub spec fn depth_in_band(subject: Rect, frame: Rect, percent: Int) -> Int {
  (subject.y + subject.height - frame.y - frame.height) * 100 + frame.height * percent
}

// The subject is clear, or any lower frame would cut into its top or pass the artwork's edge.
pub spec fn is_low_enough(frame: Rect, subject: Rect?, percent: Int, artwork: Artwork) -> Bool {
  kept = subject else return true
  percent == 0
    or depth_in_band(kept, frame, percent) <= 0
    or frame.y >= kept.y
    or frame.y + frame.height >= artwork.height * 1000
}

// The frame has only gone down, and only for a subject that wouldn't be clear in any higher one.
pub spec fn is_lowered(
  before: Rect,
  after: Rect,
  subject: Rect?,
  percent: Int,
  artwork: Artwork,
) -> Bool {
  is_needed = percent > 0 and subject is some(kept) and depth_in_band(kept, after, percent) > -100
  after == Rect { ..before, y: after.y }
    and is_low_enough(after, subject, percent, artwork)
    and (after.y == before.y or (after.y > before.y and is_needed))
}
