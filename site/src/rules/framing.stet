// The changes that an editor makes to what a keyframe shows.
import ./camera { Version }
import ./geometry { Point, Rect }
import ./plan { Plan }
import ./shot { Shot, most_tall_height, tall_heights, tall_shifts, tall_width, tall_width_grows }
import ./softness { Stretch }
import ./timeline { Keyframe, has_same_holds, keeps_others, splits_move }
import ./track

pub fn tightest_at(plan: Plan, point: Point) -> Keyframe? {
  under = plan.timeline.keyframes.filter(it => plan.frame_of(it.shot, :wide).has(point))
  under.min_by(it => plan.frame_of(it.shot, :wide).width)
}

// Frames `wanted` at this moment, as nearly as is allowed. Between keyframes, that adds one.
pub fn reframe(edit plan: Plan, frame: Int, wanted: Rect) {
  spec before = (old plan).timeline
  claim splits_move(before, plan.timeline, frame)
  claim keeps_others(before, plan.timeline, frame)
  claim if before.shot_at(frame) is not none { has_same_holds(before, plan.timeline) }

  // A keyframe that was there changes only its framing, so each frame keeps the same subject.
  claim if before.shot_at(frame) is some(existing) {
    framing = plan.camera(:wide).cover(wanted, subject: (old plan).kept_area(frame))
    plan.timeline.shot_at(frame) == Shot { ..existing, framing }
  }

  claim if before.shot_at(frame) is not none {
    every at in 0..before.frame_count { plan.timeline.kept_at(at) == before.kept_at(at) }
  }

  wide = plan.camera(:wide)
  shot = match plan.timeline.shot_at(frame) {
    some(existing) => Shot {
      ..existing,
      framing: wide.cover(wanted, subject: plan.held_area(existing)),
    }
    none => drawn_shot(plan, frame, wide.cover(wanted))
  }

  plan.timeline.set_shot_at(frame, shot)
}

// It lets go of a kept subject that's not all inside it, so that the frame can be dragged away.
fn drawn_shot(plan: Plan, frame: Int, framing: Rect) -> Shot {
  is_inside = plan.kept_area(frame) is some(area) and framing.contains(area)
  Shot { framing, subject: if is_inside { plan.timeline.kept_at(frame) } else { none } }
}

// Makes a keyframe of what's showing at this moment.
pub fn add_keyframe(edit plan: Plan, frame: Int) {
  // Each frame keeps the subject that it kept before, so `track.frames` still has that in view.
  claim every at in 0..plan.timeline.frame_count {
    plan.timeline.kept_at(at) == (old plan).timeline.kept_at(at)
  }

  claim has_same_setting(plan, old plan)
  claim splits_move((old plan).timeline, plan.timeline, frame)
  claim keeps_others((old plan).timeline, plan.timeline, frame)

  // There's a keyframe here, with the wide frame that was showing.
  claim plan.timeline.shot_at(frame) is some(shot)
    and plan.frame_of(shot, :wide) == track.frames(old plan, :wide)[frame]

  wide = track.frames(plan, :wide)[frame]
  if plan.timeline.shot_at(frame) is not none { return reframe(edit plan, frame, wide) }

  plain = Shot { framing: wide, subject: plan.timeline.kept_at(frame) }
  added = with_tall_near(plan, plain, track.frames(plan, :tall)[frame])
  plan.timeline.set_shot_at(frame, added)
}

// Sets the sliders for the size that's nearest to `wanted`, and then for the nearest place.
fn with_tall_near(plan: Plan, shot: Shot, wanted: Rect) -> Shot {
  claim result.framing == shot.framing and result.subject == shot.subject

  tall_height = best_setting(tall_heights, it => {
    plan.frame_of(Shot { ..shot, tall_height: it }, :tall).height - wanted.height
  })

  tall_shift = best_setting(tall_shifts, it => {
    plan.frame_of(Shot { ..shot, tall_height, tall_shift: it }, :tall).center().x
      - wanted.center().x
  })

  Shot { ..shot, tall_height, tall_shift }
}

// Each setting is tried, since an edge or the subject can stop the frame. In a tie, the least wins.
fn best_setting(settings: [Int], miss: fn(Int) -> Int) -> Int {
  settings.min_by(it => (miss(it).abs(), it.abs())) else panic("a slider has settings")
}

// The wide frame stays where it is, unless the subject is out of view.
pub fn holding(plan: Plan, shot: Shot, subject: Int?) -> Shot {
  kept = Shot { ..shot, subject, framing: plan.frame_of(shot, :wide), tall_shift: 0 }
  area = plan.held_area(kept) else return kept
  if kept.framing.contains(area) { kept } else { close_up(plan, kept, area) }
}

// Leaves some air round a subject. It stays far enough back to be sharp, unless the artwork is so
// small that this would hardly be a close-up.
pub fn close_up(plan: Plan, shot: Shot, area: Rect) -> Shot {
  spec largest = plan.camera(:wide).largest_width()
  claim plan.is_sharp(result, :wide) or plan.frame_of(result, :wide).width * 3 >= largest * 2

  // Only air takes it further back than that. Widths go in steps of 16, from 16 pixels.
  spec with_air = Version.wide.scale_to_cover(area) * 16 * 140 / 100
  spec tighter = result.framing.width - 16
  claim result.framing.width <= max(with_air, 16_000)
    or (tighter < plan.quality.sharp_width(:wide) and tighter * 3 < largest * 2)

  wide = plan.camera(:wide)
  airy = wide.version.scale_to_cover(area) * 140 / 100
  loosest = (wide.largest_width() * 2).ceil_div(3 * wide.version.across)
  framing = wide.fit(area.center(), max(airy, min(sharp_scale(plan, :wide), loosest)))
  with_sharp_tall(plan, Shot { ..shot, framing, tall_shift: 0 })
}

// Gives a soft tall frame just enough more room to be sharp, if the slider goes that far.
pub fn with_sharp_tall(plan: Plan, shot: Shot) -> Shot {
  for tall_height in shot.tall_height..=most_tall_height {
    raised = Shot { ..shot, tall_height }
    if plan.is_sharp(raised, :tall) { return raised }
  }

  shot
}

// Whether a soft stretch's warning offers Widen.
pub fn can_be_sharp(plan: Plan, version: Version) -> Bool {
  claim result == (plan.quality.sharp_width(version) <= plan.camera(version).largest_width())

  // "Needs larger artwork" is only said if no frame of this shape inside the artwork is sharp.
  claim every frame: Rect {
    if plan.camera(version).allows(frame) { result or plan.quality.is_soft(version, frame) }
  }

  not plan.quality.is_soft(version, plan.camera(version).overview())
}

// Widens the keyframes in a soft stretch. `track.frames` claims that this is enough.
pub fn sharpen(edit plan: Plan, version: Version, stretch: Stretch) {
  spec before = (old plan).timeline.keyframes
  claim has_same_setting(plan, old plan) and plan.timeline.keyframes.size == before.size

  // Those in the stretch are widened, and no other is touched.
  claim every i in 0..before.size {
    is_dealt_with(old plan, version, stretch, before[i], plan.timeline.keyframes[i])
  }

  for index, keyframe in copy plan.timeline.keyframes {
    invariant has_same_setting(plan, old plan) and plan.timeline.keyframes.size == before.size
    invariant every i in index..before.size { plan.timeline.keyframes[i] == before[i] }
    invariant every i in 0..index {
      is_dealt_with(old plan, version, stretch, before[i], plan.timeline.keyframes[i])
    }

    if keyframe.leaves < stretch.first or keyframe.arrives > stretch.last { continue }
    shot = sharpened(plan, keyframe.shot, version)
    plan.timeline.set_shot_at(keyframe.arrives, shot)
  }
}

// So a shot has the same frames in both plans, and they're as sharp.
spec fn has_same_setting(plan: Plan, other: Plan) -> Bool {
  plan.artwork == other.artwork
    and identical(plan.subjects, other.subjects)
    and plan.quality == other.quality
    and plan.tall_captions == other.tall_captions
    and plan.timeline.rate == other.timeline.rate
    and plan.timeline.frame_count == other.timeline.frame_count
}

spec fn is_dealt_with(
  plan: Plan,
  version: Version,
  stretch: Stretch,
  before: Keyframe,
  after: Keyframe,
) -> Bool {
  if before.arrives <= stretch.last and stretch.first <= before.leaves {
    after == Keyframe { ..before, shot: after.shot }
      and is_widened(plan, version, before.shot, after.shot)
  } else {
    after == before
  }
}

// It's sharp wherever Widen is offered, and has the same subject and move. Nor does mending one
// version make the keyframe tighter, and so softer, in either.
spec fn is_widened(plan: Plan, version: Version, before: Shot, after: Shot) -> Bool {
  (plan.is_sharp(after, version) or not can_be_sharp(plan, version))
    and after == Shot { ..before, framing: after.framing, tall_height: after.tall_height }
    and (plan.is_sharp(before, version) or is_no_tighter(plan, before, after))
}

spec fn is_no_tighter(plan: Plan, before: Shot, after: Shot) -> Bool {
  plan.frame_of(after, :wide).width >= plan.frame_of(before, :wide).width
    and plan.frame_of(after, :tall).width >= plan.frame_of(before, :tall).width
}

fn sharpened(plan: Plan, shot: Shot, version: Version) -> Shot {
  claim is_widened(plan, version, shot, result)

  match version {
    :wide => with_wide_scale(plan, shot, sharp_scale(plan, :wide))
    :tall => with_tall_scale(plan, shot, sharp_scale(plan, :tall))
  }
}

fn with_wide_scale(plan: Plan, shot: Shot, scale: Int) -> Shot {
  spec lens = plan.camera(:wide)
  claim result == Shot { ..shot, framing: result.framing }
  claim plan.frame_of(result, :wide).width >= min(scale * 16, lens.largest_width())
  claim plan.frame_of(result, :wide).height >= min(scale * 9, lens.largest_height())
  claim if scale * 16 > plan.frame_of(shot, :wide).width
      or scale * 9 > plan.frame_of(shot, :wide).height {
    is_no_tighter(plan, shot, result)
  }

  wide = plan.frame_of(shot, :wide)
  changed = Shot { ..shot, framing: plan.camera(:wide).fit(wide.center(), scale) }
  proof if scale * 16 > wide.width or scale * 9 > wide.height {
    more_room_is_no_tighter(plan, shot, changed)
  }

  changed
}

// The tall frame's height is a limited multiple of the wide one's, so that may have to grow too.
fn with_tall_scale(plan: Plan, shot: Shot, scale: Int) -> Shot {
  spec most_room = plan.camera(:wide).largest_height() * most_tall_height
  claim result == Shot { ..shot, framing: result.framing, tall_height: result.tall_height }
  claim plan.frame_of(result, :tall).width
    >= tall_width(plan.camera(:tall), min(scale * 1600, most_room), none)
  claim is_no_tighter(plan, shot, result)

  (room, height) = (scale * Version.tall.down * 100, plan.frame_of(shot, :wide).height)
  percent = room.ceil_div(height)
  if percent <= most_tall_height {
    raised = Shot { ..shot, tall_height: max(percent, shot.tall_height) }
    proof more_room_is_no_tighter(plan, shot, raised)
    proof tall_frame_fills(plan, raised, min(room, most_room))
    return raised
  }

  wide_scale = room.ceil_div(most_tall_height * Version.wide.down)
  prove room > height * most_tall_height
  prove wide_scale * 9 > height
  widened = with_wide_scale(plan, Shot { ..shot, tall_height: most_tall_height }, wide_scale)
  proof more_room_is_no_tighter(plan, shot, Shot { ..shot, tall_height: most_tall_height })
  proof tall_frame_fills(plan, widened, min(room, most_room))
  widened
}

proof fn more_room_is_no_tighter(plan: Plan, before: Shot, after: Shot) {
  spec (low, high) = (plan.frame_of(before, :wide).height, plan.frame_of(after, :wide).height)

  require before.subject == after.subject
    and before.tall_height <= after.tall_height
    and low <= high

  claim plan.frame_of(before, :tall).width <= plan.frame_of(after, :tall).width

  tall_width_grows(
    plan.camera(:tall),
    low * before.tall_height,
    high * after.tall_height,
    plan.held_area(after),
  )
}

proof fn tall_frame_fills(plan: Plan, shot: Shot, room: Int) {
  spec given = plan.frame_of(shot, :wide).height * shot.tall_height

  require room <= given

  claim plan.frame_of(shot, :tall).width >= tall_width(plan.camera(:tall), room, none)

  tall_width_grows(plan.camera(:tall), room, given, plan.held_area(shot))
}

fn sharp_scale(plan: Plan, version: Version) -> Int {
  plan.quality.sharp_width(version).ceil_div(version.across)
}
