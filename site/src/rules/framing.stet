// The changes that an editor makes to what a keyframe shows.
import ./camera { Version }
import ./geometry { Point, Rect }
import ./plan { Plan }
import ./shot { Shot, most_tall_height }
import ./softness { Stretch }
import ./timeline { Keyframe }
import ./track

pub fn tightest_at(plan: Plan, point: Point) -> Keyframe? {
  under = plan.timeline.keyframes.filter(it => plan.frame_of(it.shot, :wide).has(point))
  under.min_by(it => plan.frame_of(it.shot, :wide).width)
}

// Frames `wanted` at this moment, as nearly as is allowed. Between keyframes, that adds one.
pub fn reframe(edit plan: Plan, frame: Int, wanted: Rect) {
  existing = plan.timeline.shot_at(frame)
  held = if existing is some(shot) { plan.held_area(shot) } else { none }
  fitted = plan.camera(:wide).cover(wanted, subject: held)
  plan.timeline.set_shot_at(frame, Shot {
    ..(existing else Shot { framing: fitted }),
    framing: fitted,
  })
}

// Makes a keyframe of what's showing at this moment.
pub fn add_keyframe(edit plan: Plan, frame: Int) {
  // Each frame keeps the subject that it kept before, so `track.frames` still has that in view.
  claim every at in 0..plan.timeline.frame_count {
    plan.timeline.kept_at(at) == (old plan).timeline.kept_at(at)
  }

  // There's a keyframe here, with the wide frame that was showing.
  claim plan.timeline.shot_at(frame) is some(shot)
    and plan.frame_of(shot, :wide) == track.frames(old plan, :wide)[frame]

  wide = track.frames(plan, :wide)[frame]
  reframe(edit plan, frame, wide)
}

// The wide frame stays where it is, unless the subject is out of view.
pub fn holding(plan: Plan, shot: Shot, subject: Int?) -> Shot {
  kept = Shot { ..shot, subject, framing: plan.frame_of(shot, :wide), tall_shift: 0 }
  area = plan.held_area(kept) else return kept
  if kept.framing.contains(area) { kept } else { Shot { ..kept, framing: close_up(plan, area) } }
}

// Leaves some air round a subject. It stays far enough back to be sharp, unless the artwork is so
// small that this would hardly be a close-up.
pub fn close_up(plan: Plan, area: Rect) -> Rect {
  wide = plan.camera(:wide)
  airy = wide.version.scale_to_cover(area) * 140 / 100
  wide.fit(area.center(), max(airy, min(sharp_scale(plan, :wide), wide.largest_scale() / 3)))
}

pub fn can_be_sharp(plan: Plan, version: Version) -> Bool {
  sharp_scale(plan, version) <= plan.camera(version).largest_scale()
}

// Widens the keyframes in a soft stretch. A move is never tighter than its ends, so that's enough.
pub fn sharpen(edit plan: Plan, version: Version, stretch: Stretch) {
  for keyframe in copy plan.timeline.keyframes {
    if keyframe.leaves < stretch.first or keyframe.arrives > stretch.last { continue }
    shot = sharpened(plan, keyframe.shot, version)
    plan.timeline.set_shot_at(keyframe.arrives, shot)
  }
}

fn sharpened(plan: Plan, shot: Shot, version: Version) -> Shot {
  (wide, scale) = (plan.frame_of(shot, :wide), sharp_scale(plan, version))
  if version == :wide {
    return Shot { ..shot, framing: plan.camera(:wide).fit(wide.center(), scale) }
  }

  // The tall frame's height is a limited multiple of the wide one's, so that may have to grow too.
  percent = (scale * version.down * 100).ceil_div(wide.height)
  if percent <= most_tall_height {
    return Shot { ..shot, tall_height: max(percent, shot.tall_height) }
  }

  wide_scale = (scale * version.down * 100).ceil_div(most_tall_height * Version.wide.down)
  Shot {
    ..shot,
    framing: plan.camera(:wide).fit(wide.center(), wide_scale),
    tall_height: most_tall_height,
  }
}

fn sharp_scale(plan: Plan, version: Version) -> Int {
  plan.quality.sharp_width(version).ceil_div(version.across)
}
