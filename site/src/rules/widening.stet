// Widen, which backs the keyframes of a soft stretch off until they're sharp.
import ./camera { Version }
import ./geometry { Rect }
import ./plan { Plan, has_same_setting }
import ./shot { Shot, most_tall_height, tall_width, tall_width_grows }
import ./softness { Stretch }
import ./timeline { Keyframe }

part lemmas/widening

// Whether a soft stretch's warning offers Widen.
pub fn can_be_sharp(plan: Plan, version: Version) -> Bool {
  claim result == (plan.quality.sharp_width(version) <= plan.camera(version).largest_width())

  // "Needs larger artwork" is only said if no frame of this shape inside the artwork is sharp.
  claim every frame: Rect {
    if plan.camera(version).allows(frame) { result or plan.quality.is_soft(version, frame) }
  }

  not plan.quality.is_soft(version, plan.camera(version).overview())
}

// Widens the keyframes in a soft stretch. `track.frames` claims that this is enough.
pub fn widen(edit plan: Plan, version: Version, stretch: Stretch) {
  spec before = (old plan).timeline.keyframes
  claim has_same_setting(plan, old plan) and plan.timeline.keyframes.size == before.size

  // Those in the stretch are widened, and no other is touched.
  claim every i in 0..before.size {
    is_dealt_with(old plan, version, stretch, before[i], plan.timeline.keyframes[i])
  }

  for index, keyframe in copy plan.timeline.keyframes {
    invariant has_same_setting(plan, old plan) and plan.timeline.keyframes.size == before.size
    invariant every i in index..before.size { plan.timeline.keyframes[i] == before[i] }
    invariant every i in 0..index {
      is_dealt_with(old plan, version, stretch, before[i], plan.timeline.keyframes[i])
    }

    if keyframe.leaves < stretch.first or keyframe.arrives > stretch.last { continue }
    shot = widened_shot(plan, keyframe.shot, version)
    plan.timeline.set_shot_at(keyframe.arrives, shot)
  }
}

fn widened_shot(plan: Plan, shot: Shot, version: Version) -> Shot {
  claim is_widened(plan, version, shot, result)

  match version {
    :wide => with_wide_scale(plan, shot, plan.quality.sharp_scale(:wide))
    :tall => with_tall_scale(plan, shot, plan.quality.sharp_scale(:tall))
  }
}

fn with_wide_scale(plan: Plan, shot: Shot, scale: Int) -> Shot {
  spec lens = plan.camera(:wide)
  claim result == Shot { ..shot, framing: result.framing }
  claim plan.frame_of(result, :wide).width >= min(scale * 16, lens.largest_width())
  claim plan.frame_of(result, :wide).height >= min(scale * 9, lens.largest_height())
  claim if scale * 16 > plan.frame_of(shot, :wide).width
      or scale * 9 > plan.frame_of(shot, :wide).height {
    is_no_tighter(plan, shot, result)
  }

  wide = plan.frame_of(shot, :wide)
  changed = Shot { ..shot, framing: plan.camera(:wide).fit(wide.center(), scale) }
  proof if scale * 16 > wide.width or scale * 9 > wide.height {
    more_room_is_no_tighter(plan, shot, changed)
  }

  changed
}

// The tall frame's height is a limited multiple of the wide one's, so that may have to grow too.
fn with_tall_scale(plan: Plan, shot: Shot, scale: Int) -> Shot {
  spec most_room = plan.camera(:wide).largest_height() * most_tall_height
  claim result == Shot { ..shot, framing: result.framing, tall_height: result.tall_height }
  claim plan.frame_of(result, :tall).width
    >= tall_width(plan.camera(:tall), min(scale * 1600, most_room), none)
  claim is_no_tighter(plan, shot, result)

  (room, height) = (scale * Version.tall.down * 100, plan.frame_of(shot, :wide).height)
  percent = room.ceil_div(height)
  if percent <= most_tall_height {
    raised = Shot { ..shot, tall_height: max(percent, shot.tall_height) }
    proof more_room_is_no_tighter(plan, shot, raised)
    proof tall_frame_fills(plan, raised, min(room, most_room))
    return raised
  }

  wide_scale = room.ceil_div(most_tall_height * Version.wide.down)
  prove room > height * most_tall_height
  prove wide_scale * 9 > height
  widened = with_wide_scale(plan, Shot { ..shot, tall_height: most_tall_height }, wide_scale)
  proof more_room_is_no_tighter(plan, shot, Shot { ..shot, tall_height: most_tall_height })
  proof tall_frame_fills(plan, widened, min(room, most_room))
  widened
}
