// The strip along the bottom of a tall frame, which a phone covers with captions and buttons.
import ./geometry { Artwork, Rect }

// The band's height, as a percentage of the frame's.
pub type Percent = Int where 0 <= it <= 40, "must be from 0 to 40"

// Its height is rounded up, so that whatever is above it is clear of the exact band too.
pub fn area(frame: Rect, percent: Percent) -> Rect {
  height = (frame.height * percent).ceil_div(100)
  Rect { ..frame, y: frame.bottom() - height, height }
}

// Takes a frame down until its subject is above the band. It stops short rather than cut anything
// off the subject's top, or go past the artwork's edge.
pub fn lowered(frame: Rect, subject: Rect?, percent: Percent, artwork: Artwork) -> Rect {
  kept = subject else return frame
  if percent == 0 { return frame }
  covered = kept.bottom() - area(frame, percent).y
  room = min(kept.y - frame.y, artwork.bounds().bottom() - frame.bottom())
  frame.shifted(0, max(min(covered, room), 0))
}
