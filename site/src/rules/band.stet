// The strip along the bottom of a tall frame, which a phone covers with captions and buttons.
import ./geometry { Rect }

// The band's height, as a percentage of the frame's.
pub type Percent = Int where 0 <= it <= 40, "must be from 0 to 40"

// Its height is rounded up, so that whatever is above it is clear of the exact band too.
pub fn area(frame: Rect, percent: Percent) -> Rect {
  height = (frame.height * percent).ceil_div(100)
  Rect { ..frame, y: frame.bottom() - height, height }
}
