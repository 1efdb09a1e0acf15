// The subjects that are still under the captions, where the tall frame couldn't go low enough.
import ./band { depth_in_band }
import ./geometry { Rect }
import ./plan { Plan }
import ./track

// `percent` is the greatest share of the subject's height that's covered, rounded up. `worst` is
// the first frame that covers that much, before the rounding.
pub data Covered { id: Int, percent: Int, worst: Int }

pub fn covered(plan: Plan, tall: [Rect]) -> List<Covered> {
  // A subject is listed once, in the subjects' order, just if it has to be.
  claim result.map(it => it.id) == plan.subjects.keys().filter(id => needs_warning(plan, tall, id))

  // Each gives its greatest share, rounded up, and leads to the first frame with that share.
  claim every found in result { is_measured(plan, tall, found) }

  if plan.tall_captions == 0 { return [] }
  (worst_of, too_large) = (worst_frames(plan, tall), track.too_large(plan, :tall))
  ids = plan.subjects.keys().filter(id => worst_of.has(id) and not too_large.has(id))
  prove every id in plan.subjects.keys() {
    needs_warning(plan, tall, id) == (worst_of.has(id) and not too_large.has(id))
  }

  ids.map(id => measure(plan, tall, id, worst_of[id]))
}

// For each subject that's covered at all while it's kept, the first frame that covers the most.
fn worst_frames(plan: Plan, tall: [Rect]) -> Map<Int, Int> {
  claim every id: Int { is_worst_frame(plan, tall, id, result.get(id), tall.size) }

  var worst_of = Map<Int, Int>()
  for at, frame in tall {
    invariant every other: Int { is_worst_frame(plan, tall, other, worst_of.get(other), at) }

    id = plan.timeline.kept_at(at) else continue
    area = plan.subjects.get(id)?.area else continue
    most = match worst_of.get(id) {
      some(worst) => band.covered_height(area, tall[worst], plan.tall_captions)
      none => 0
    }

    if band.covered_height(area, frame, plan.tall_captions) > most { worst_of[id] = at }
  }

  worst_of
}

fn measure(plan: Plan, tall: [Rect], id: Int, worst: Int) -> Covered {
  proved require is_worst_frame(plan, tall, id, worst, tall.size)
  claim result.id == id and is_measured(plan, tall, result)

  area = plan.subjects[id].area
  height = band.covered_height(area, tall[worst], plan.tall_captions)
  Covered { id, percent: height.ceil_div(area.height), worst }
}

spec fn is_measured(plan: Plan, tall: [Rect], found: Covered) -> Bool {
  height = plan.subjects.get(found.id)?.area.height else return false
  is_worst_frame(plan, tall, found.id, found.worst, tall.size)
    and (found.percent - 1) * height < covered_height_at(plan, tall, found.id, found.worst)
    and covered_height_at(plan, tall, found.id, found.worst) <= found.percent * height
    and 1 <= found.percent <= 100
}

spec fn needs_warning(plan: Plan, tall: [Rect], id: Int) -> Bool {
  plan.tall_captions > 0
    and not track.too_large(plan, :tall).has(id)
    and any at in 0..tall.size { covered_height_at(plan, tall, id, at) > 0 }
}

// How much of a subject's height is below the band's top, times 100. It's 0 unless it's kept there.
spec fn covered_height_at(plan: Plan, tall: [Rect], id: Int, at: Int) -> Int {
  require 0 <= at < tall.size

  area = plan.subjects.get(id)?.area else return 0
  if plan.timeline.kept_at(at) != id { return 0 }
  max(0, min(depth_in_band(area, tall[at], plan.tall_captions), area.height * 100))
}

// Of the frames before `end`, it's the first that covers the most of the subject, if any covers
// some.
spec fn is_worst_frame(plan: Plan, tall: [Rect], id: Int, frame: Int?, end: Int) -> Bool {
  require end <= tall.size

  worst = frame else return every at in 0..end { covered_height_at(plan, tall, id, at) == 0 }
  0 <= worst < end
    and covered_height_at(plan, tall, id, worst) > 0
    and (every at in 0..worst {
      covered_height_at(plan, tall, id, at) < covered_height_at(plan, tall, id, worst)
    })
    and every at in 0..end {
      covered_height_at(plan, tall, id, at) <= covered_height_at(plan, tall, id, worst)
    }
}

// The captions never cover a kept subject unannounced, in any frame.
pub proof fn kept_subject_is_clear_or_listed(plan: Plan, at: Int, id: Int) {
  require 0 <= at < plan.timeline.frame_count and plan.timeline.kept_at(at) == id
  require track.frames(plan, :tall) returns _ and covered(plan, track.frames(plan, :tall)) returns _

  spec tall = track.frames(plan, :tall)
  claim if plan.subjects.get(id) is some(subject) {
    depth_in_band(subject.area, tall[at], plan.tall_captions) <= 0
      or (any found in covered(plan, tall) { found.id == id })
      or track.too_large(plan, :tall).has(id)
  }

  if plan.subjects.get(id) is some(subject)
      and depth_in_band(subject.area, tall[at], plan.tall_captions) > 0
      and not track.too_large(plan, :tall).has(id) {
    prove needs_warning(plan, tall, id)
    prove covered(plan, tall).map(it => it.id).has(id)
  }
}
