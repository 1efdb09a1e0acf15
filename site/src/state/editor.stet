// The plan that's open, and what's worked out from it.
import ../rules/camera { Version }
import ../rules/geometry { Rect }
import ../rules/sample
import ../rules/track

pub var plan = sample.harbor()

pub live wide_frames = track.frames(@plan, :wide)
pub live tall_frames = track.frames(@plan, :tall)

pub fn rect_at(version: Version, frame: Int) -> Rect {
  match version {
    :wide => @wide_frames[frame]
    :tall => @tall_frames[frame]
  }
}
