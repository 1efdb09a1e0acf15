// Finding, making and reframing keyframes.
import ./geometry { Point, Rect }
import ./plan { Plan, has_same_setting }
import ./shot { Shot, tall_heights, tall_shifts }
import ./timeline { Keyframe, has_same_holds, keeps_others, splits_move }
import ./track

pub fn tightest_at(plan: Plan, point: Point) -> Keyframe? {
  under = plan.timeline.keyframes.filter(it => plan.frame_of(it.shot, :wide).has(point))
  under.min_by(it => plan.frame_of(it.shot, :wide).width)
}

// Frames `wanted` at this moment, as nearly as is allowed. Between keyframes, that adds one.
pub fn reframe(edit plan: Plan, frame: Int, wanted: Rect) {
  spec before = (old plan).timeline
  claim splits_move(before, plan.timeline, frame)
  claim keeps_others(before, plan.timeline, frame)
  claim if before.shot_at(frame) is not none { has_same_holds(before, plan.timeline) }

  // A keyframe that was there changes only its framing, so each frame keeps the same subject.
  claim if before.shot_at(frame) is some(existing) {
    framing = plan.camera(:wide).cover(wanted, subject: (old plan).kept_area(frame))
    plan.timeline.shot_at(frame) == Shot { ..existing, framing }
  }

  claim if before.shot_at(frame) is not none {
    every at in 0..before.frame_count { plan.timeline.kept_at(at) == before.kept_at(at) }
  }

  wide = plan.camera(:wide)
  shot = match plan.timeline.shot_at(frame) {
    some(existing) => Shot {
      ..existing,
      framing: wide.cover(wanted, subject: plan.held_area(existing)),
    }
    none => drawn_shot(plan, frame, wide.cover(wanted))
  }

  plan.timeline.set_shot_at(frame, shot)
}

// It lets go of a kept subject that's not all inside it, so that the frame can be dragged away.
fn drawn_shot(plan: Plan, frame: Int, framing: Rect) -> Shot {
  is_inside = plan.kept_area(frame) is some(area) and framing.contains(area)
  Shot { framing, subject: if is_inside { plan.timeline.kept_at(frame) } else { none } }
}

// Makes a keyframe of what's showing at this moment.
pub fn add_keyframe(edit plan: Plan, frame: Int) {
  // Each frame keeps the subject that it kept before, so `track.frames` still has that in view.
  claim every at in 0..plan.timeline.frame_count {
    plan.timeline.kept_at(at) == (old plan).timeline.kept_at(at)
  }

  claim has_same_setting(plan, old plan)
  claim splits_move((old plan).timeline, plan.timeline, frame)
  claim keeps_others((old plan).timeline, plan.timeline, frame)

  // There's a keyframe here, with the wide frame that was showing.
  claim plan.timeline.shot_at(frame) is some(shot)
    and plan.frame_of(shot, :wide) == track.frames(old plan, :wide)[frame]

  wide = track.frames(plan, :wide)[frame]
  if plan.timeline.shot_at(frame) is not none { return reframe(edit plan, frame, wide) }

  plain = Shot { framing: wide, subject: plan.timeline.kept_at(frame) }
  added = with_tall_near(plan, plain, track.frames(plan, :tall)[frame])
  plan.timeline.set_shot_at(frame, added)
}

// Sets the sliders for the size that's nearest to `wanted`, and then for the nearest place.
fn with_tall_near(plan: Plan, shot: Shot, wanted: Rect) -> Shot {
  claim result.framing == shot.framing and result.subject == shot.subject

  tall_height = best_setting(tall_heights, it => {
    plan.frame_of(Shot { ..shot, tall_height: it }, :tall).height - wanted.height
  })

  tall_shift = best_setting(tall_shifts, it => {
    plan.frame_of(Shot { ..shot, tall_height, tall_shift: it }, :tall).center().x
      - wanted.center().x
  })

  Shot { ..shot, tall_height, tall_shift }
}

// Each setting is tried, since an edge or the subject can stop the frame. In a tie, the least wins.
fn best_setting(settings: [Int], miss: fn(Int) -> Int) -> Int {
  settings.min_by(it => (miss(it).abs(), it.abs())) else panic("a slider has settings")
}
