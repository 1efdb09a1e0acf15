// Marking subjects, and sending the camera to them.
import ./close_ups
import ./geometry { Point, Rect }
import ./plan { Plan }
import ./shot { Shot }
import ./timeline { Keyframe, Timeline, has_same_holds, keeps_others, splits_move }

pub fn unused_id(plan: Plan) -> Int {
  // A new subject replaces no other, and starts out held by no keyframe.
  claim not plan.subjects.has(result)
  claim every keyframe in plan.timeline.keyframes { keyframe.shot.subject != result }

  var id = 1
  while plan.subjects.has(id) or plan.timeline.keyframes.any(it => it.shot.subject == id) {
    id += 1
  }

  id
}

pub fn smallest_at(plan: Plan, point: Point) -> Int? {
  under = plan.subjects.map((id, it) => (id, it.area)).filter(((_, area)) => area.has(point))
  under.min_by(((_, area)) => area.width + area.height).map(((id, _)) => id)
}

// Gives a subject this area, and adds it if it's new. One that's moved takes along the framings
// that hold it.
pub fn mark(edit plan: Plan, id: Int, wanted: Rect) {
  claim has_same_holds((old plan).timeline, plan.timeline)

  // A keyframe that named a missing subject would hold nothing.
  claim every other, _ in (old plan).subjects { plan.subjects.has(other) }

  before = plan.subjects.get(id) else return plan.set_subject(id, "Subject {id}", wanted)
  (area, wide) = (plan.artwork.place(wanted), plan.camera(:wide))
  (dx, dy) = (area.x - before.area.x, area.y - before.area.y)
  plan.set_subject(id, before.name, area)
  if area != before.area.shifted(dx, dy) { return }
  plan.timeline.change_shots(shot => {
    if shot.subject != id { return shot }
    Shot { ..shot, framing: wide.cover(shot.framing.shifted(dx, dy)) }
  })
}

// Holds a subject in close-up. A new keyframe stays for a second, but leaves at least half of the
// time before the next one for the move.
pub fn visit(edit plan: Plan, id: Int, frame: Int) {
  claim if (old plan).subjects.has(id) { splits_move((old plan).timeline, plan.timeline, frame) }
  claim keeps_others((old plan).timeline, plan.timeline, frame)

  area = plan.subjects.get(id)?.area else return
  existing = plan.timeline.shot_at(frame)
  held = Shot { ..(existing else Shot { framing: area }), subject: id }
  shot = close_ups.close_up(plan, held, area)
  plan.timeline.set_shot_at(frame, shot)

  if existing is none and plan.timeline.index_at(frame) is some(index) {
    next = plan.timeline.keyframes.get(index + 1)?.arrives else plan.timeline.frame_count
    leaves = frame + min(plan.timeline.rate.frames(1.0), (next - frame) / 2)
    plan.timeline.hold_until(index, leaves)
  }
}

// Visits each subject in the order that they were marked, and ends on the whole artwork. A hold
// takes one beat and a move takes two. The video is lengthened if a beat would be under a second,
// and the result is none if that makes it too long.
pub fn tour(plan: Plan) -> Timeline? {
  var shots = plan.subjects.map((id, it) => {
    close_ups.close_up(plan, Shot { framing: it.area, subject: id }, it.area)
  })

  shots.push(close_ups.with_sharp_tall(plan, Shot { framing: plan.camera(:wide).overview() }))

  beats = shots.size * 3 - 2
  count = max(plan.timeline.frame_count, plan.timeline.rate.frames(F64(beats)))
  keyframes = List.filled_by(shots.size, i => Keyframe {
    arrives: i * 3 * count / beats,
    leaves: (i * 3 + 1) * count / beats - 1,
    shot: shots[i],
  })

  Timeline.of(plan.timeline.rate, count, keyframes)
}
