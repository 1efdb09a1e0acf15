// The changes that an editor makes to what a keyframe shows.
import ./camera { Version }
import ./geometry { Point, Rect }
import ./plan { Plan }
import ./shot { Shot, most_tall_height, tall_heights, tall_shifts }
import ./softness { Stretch }
import ./timeline { Keyframe }
import ./track

pub fn tightest_at(plan: Plan, point: Point) -> Keyframe? {
  under = plan.timeline.keyframes.filter(it => plan.frame_of(it.shot, :wide).has(point))
  under.min_by(it => plan.frame_of(it.shot, :wide).width)
}

// Frames `wanted` at this moment, as nearly as is allowed. Between keyframes, that adds one.
pub fn reframe(edit plan: Plan, frame: Int, wanted: Rect) {
  wide = plan.camera(:wide)
  shot = match plan.timeline.shot_at(frame) {
    some(existing) => Shot {
      ..existing,
      framing: wide.cover(wanted, subject: plan.held_area(existing)),
    }
    none => drawn_shot(plan, frame, wide.cover(wanted))
  }

  plan.timeline.set_shot_at(frame, shot)
}

// It lets go of a kept subject that's not all inside it, so that the frame can be dragged away.
fn drawn_shot(plan: Plan, frame: Int, framing: Rect) -> Shot {
  is_inside = plan.kept_area(frame) is some(area) and framing.contains(area)
  Shot { framing, subject: if is_inside { plan.timeline.kept_at(frame) } else { none } }
}

// Makes a keyframe of what's showing at this moment.
pub fn add_keyframe(edit plan: Plan, frame: Int) {
  // Each frame keeps the subject that it kept before, so `track.frames` still has that in view.
  claim every at in 0..plan.timeline.frame_count {
    plan.timeline.kept_at(at) == (old plan).timeline.kept_at(at)
  }

  // There's a keyframe here, with the wide frame that was showing.
  claim plan.timeline.shot_at(frame) is some(shot)
    and plan.frame_of(shot, :wide) == track.frames(old plan, :wide)[frame]

  wide = track.frames(plan, :wide)[frame]
  if plan.timeline.shot_at(frame) is not none { return reframe(edit plan, frame, wide) }

  plain = Shot { framing: wide, subject: plan.timeline.kept_at(frame) }
  added = with_tall_near(plan, plain, track.frames(plan, :tall)[frame])
  plan.timeline.set_shot_at(frame, added)
}

// Sets the sliders for the size that's nearest to `wanted`, and then for the nearest place.
fn with_tall_near(plan: Plan, shot: Shot, wanted: Rect) -> Shot {
  claim result.framing == shot.framing and result.subject == shot.subject

  tall_height = best_setting(tall_heights, it => {
    plan.frame_of(Shot { ..shot, tall_height: it }, :tall).height - wanted.height
  })

  tall_shift = best_setting(tall_shifts, it => {
    plan.frame_of(Shot { ..shot, tall_height, tall_shift: it }, :tall).center().x
      - wanted.center().x
  })

  Shot { ..shot, tall_height, tall_shift }
}

// Each setting is tried, since an edge or the subject can stop the frame. In a tie, the least wins.
fn best_setting(settings: [Int], miss: fn(Int) -> Int) -> Int {
  settings.min_by(it => (miss(it).abs(), it.abs())) else panic("a slider has settings")
}

// The wide frame stays where it is, unless the subject is out of view.
pub fn holding(plan: Plan, shot: Shot, subject: Int?) -> Shot {
  kept = Shot { ..shot, subject, framing: plan.frame_of(shot, :wide), tall_shift: 0 }
  area = plan.held_area(kept) else return kept
  if kept.framing.contains(area) { kept } else { Shot { ..kept, framing: close_up(plan, area) } }
}

// Leaves some air round a subject. It stays far enough back to be sharp, unless the artwork is so
// small that this would hardly be a close-up.
pub fn close_up(plan: Plan, area: Rect) -> Rect {
  wide = plan.camera(:wide)
  airy = wide.version.scale_to_cover(area) * 140 / 100
  loosest = wide.largest_width() / wide.version.across / 3
  wide.fit(area.center(), max(airy, min(sharp_scale(plan, :wide), loosest)))
}

// Gives a soft tall frame just enough more room to be sharp, if the slider goes that far.
pub fn with_sharp_tall(plan: Plan, shot: Shot) -> Shot {
  for tall_height in shot.tall_height..=most_tall_height {
    raised = Shot { ..shot, tall_height }
    if not plan.quality.is_soft(:tall, plan.frame_of(raised, :tall)) { return raised }
  }

  shot
}

// The tall frame is derived from the wide one, so it can fall short of the largest that would fit.
pub fn can_be_sharp(plan: Plan, version: Version) -> Bool {
  loosest = Shot { framing: plan.camera(:wide).overview(), tall_height: most_tall_height }
  not plan.quality.is_soft(version, plan.frame_of(loosest, version))
}

// Widens the keyframes in a soft stretch. A move is never tighter than its ends, so that's enough.
pub fn sharpen(edit plan: Plan, version: Version, stretch: Stretch) {
  for keyframe in copy plan.timeline.keyframes {
    if keyframe.leaves < stretch.first or keyframe.arrives > stretch.last { continue }
    shot = sharpened(plan, keyframe.shot, version)
    plan.timeline.set_shot_at(keyframe.arrives, shot)
  }
}

fn sharpened(plan: Plan, shot: Shot, version: Version) -> Shot {
  (wide, scale) = (plan.frame_of(shot, :wide), sharp_scale(plan, version))
  if version == :wide {
    return Shot { ..shot, framing: plan.camera(:wide).fit(wide.center(), scale) }
  }

  // The tall frame's height is a limited multiple of the wide one's, so that may have to grow too.
  percent = (scale * version.down * 100).ceil_div(wide.height)
  if percent <= most_tall_height {
    return Shot { ..shot, tall_height: max(percent, shot.tall_height) }
  }

  wide_scale = (scale * version.down * 100).ceil_div(most_tall_height * Version.wide.down)
  Shot {
    ..shot,
    framing: plan.camera(:wide).fit(wide.center(), wide_scale),
    tall_height: most_tall_height,
  }
}

fn sharp_scale(plan: Plan, version: Version) -> Int {
  plan.quality.sharp_width(version).ceil_div(version.across)
}
