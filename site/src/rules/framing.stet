// The changes that an editor makes to what a keyframe shows.
import ./geometry { Rect }
import ./plan { Plan }
import ./shot { Shot }

// Frames `wanted` at this moment, as nearly as is allowed. Between keyframes, that adds one.
pub fn reframe(edit plan: Plan, frame: Int, wanted: Rect) {
  existing = plan.timeline.index_at(frame).map(index => plan.timeline.keyframes[index].shot)
  held = if existing is some(shot) { plan.held_area(shot) } else { none }
  fitted = plan.camera(:wide).cover(wanted, subject: held)
  plan.timeline.set_shot_at(frame, Shot {
    ..(existing else Shot { framing: fitted }),
    framing: fitted,
  })
}
