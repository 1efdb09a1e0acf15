// The frames of the plan that's on show, worked out once for every view.
import ../rules/camera { Version }
import ../rules/geometry { Rect }
import ../rules/speed
import ../rules/track
import ./editor

pub live wide = track.frames(editor.plan, :wide)
pub live tall = track.frames(editor.plan, :tall)
pub live speeds = speed.of_moves(editor.plan.timeline, @wide, @tall)

pub fn rect_at(version: Version, frame: Int) -> Rect {
  match version {
    :wide => @wide[frame]
    :tall => @tall[frame]
  }
}
