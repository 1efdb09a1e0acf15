// A plan's rectangle for every frame. The previews, the warnings and the exports all read this.
import ./band
import ./camera { Camera, Version }
import ./geometry { Rect }
import ./move { Move }
import ./plan { Plan, band_only_lowers_a_keyframe }
import ./timeline { is_retimed }

part lemmas/track

// One version of one move, which gives its frames at any length. `kept` is the subject that it
// keeps in view.
pub type MoveTrack {
  camera: Camera,
  start: Rect,
  end: Rect,
  kept: Rect?,
  band_percent: band.Percent,
  move: Move,
}

pub fn frames(plan: Plan, version: Version) -> List<Rect> {
  spec keyframes = plan.timeline.keyframes

  // There's exactly one rectangle for each frame.
  claim result.size == plan.timeline.frame_count

  // None shows anything beyond the artwork's edge, at a keyframe or between two.
  claim every frame in result { plan.camera(version).allows(frame) }

  // None is less than 16 by 9 pixels, or 9 by 16.
  claim every frame in result { frame.width >= 1000 * version.across }

  // The camera stays on each keyframe's own frame for all of its hold.
  claim every keyframe in keyframes {
    every at in keyframe.arrives..=keyframe.leaves {
      result[at] == plan.frame_of(keyframe.shot, version)
    }
  }

  // A subject is in view for all of its hold, or is reported.
  claim every keyframe in keyframes {
    every at in keyframe.arrives..=keyframe.leaves {
      shows_or_reports(plan, version, keyframe.shot.subject, result[at])
    }
  }

  // The same goes for a move between two keyframes that hold the same subject.
  claim every i in 1..keyframes.size {
    every at in keyframes[i - 1].leaves..keyframes[i].arrives {
      if keyframes[i - 1].shot.subject == keyframes[i].shot.subject {
        shows_or_reports(plan, version, keyframes[i].shot.subject, result[at])
      }
    }
  }

  // And it goes for wherever a subject is kept, which includes the rests at the video's two ends.
  claim every at in 0..result.size {
    shows_or_reports(plan, version, plan.timeline.kept_at(at), result[at])
  }

  // A move is never tighter than both of its ends.
  claim every at in 0..result.size { keeps_to_keyframes(plan, version, at, result[at]) }

  // So a frame is only soft if the keyframe that it rests on is, or an end of its move is.
  claim every at in 0..result.size {
    if has_sharp_keyframes(plan, version, at) { not plan.quality.is_soft(version, result[at]) }
  }

  // Fitting a frame again wouldn't move it, so any of them can become a keyframe.
  claim every at in 0..result.size {
    plan.camera(version).cover(result[at], subject: plan.kept_area(at)) == result[at]
  }

  // A move's frames are those of its own track, so that can tell what they'd be at another length.
  claim every at in 0..result.size { follows_move_track(plan, version, at, result[at]) }

  moves = List.filled_by(plan.timeline.move_count(), i => move_track(plan, version, i))
  List.filled_by(plan.timeline.frame_count, at => frame_at(plan, version, moves, at))
}

// The ids of the subjects that are held, but that no frame of this version has room for.
pub fn too_large(plan: Plan, version: Version) -> List<Int> {
  claim every id in result {
    plan.subjects.get(id) is some(subject) and not plan.camera(version).truly_fits(subject.area)
  }

  claim every id in result {
    any keyframe in plan.timeline.keyframes { keyframe.shot.subject == id }
  }

  plan.subjects.keys().filter(id => {
    subject = plan.subjects.get(id) else return false
    is_held = plan.timeline.keyframes.any(it => it.shot.subject == id)
    is_held and not plan.camera(version).can_hold(subject.area)
  })
}

spec fn shows_or_reports(plan: Plan, version: Version, subject: Int?, frame: Rect) -> Bool {
  id = subject else return true
  area = plan.subjects.get(id)?.area else return true
  fits_across = frame.x <= area.x and area.x + area.width <= frame.x + frame.width
  fits_down = frame.y <= area.y and area.y + area.height <= frame.y + frame.height
  (fits_across and fits_down) or too_large(plan, version).has(id)
}

// At rest, the frame is its keyframe's own. In a move, it's at least as wide as the tighter end.
spec fn keeps_to_keyframes(plan: Plan, version: Version, at: Int, frame: Rect) -> Bool {
  match plan.timeline.phase_at(at) {
    :resting(on) => frame == plan.frame_of(plan.timeline.keyframes[on].shot, version)
    :moving(to) => frame.width >= tighter_end(plan, version, to)
  }
}

spec fn follows_move_track(plan: Plan, version: Version, at: Int, frame: Rect) -> Bool {
  opaque

  :moving(to) = plan.timeline.phase_at(at) else return true
  (first, last) = (plan.timeline.keyframes[to - 1].leaves, plan.timeline.keyframes[to].arrives)
  move_track(plan, version, to - 1) returns _
    and move_track(plan, version, to - 1).frame(at - first, last - first) returns _
    and frame == move_track(plan, version, to - 1).frame(at - first, last - first)
}

// The lesser width of the two ends of the move that arrives at this keyframe.
spec fn tighter_end(plan: Plan, version: Version, to: Int) -> Int {
  require 1 <= to < plan.timeline.keyframes.size

  min(
    plan.frame_of(plan.timeline.keyframes[to - 1].shot, version).width,
    plan.frame_of(plan.timeline.keyframes[to].shot, version).width,
  )
}

spec fn has_sharp_keyframes(plan: Plan, version: Version, at: Int) -> Bool {
  match plan.timeline.phase_at(at) {
    :resting(on) => plan.is_sharp(plan.timeline.keyframes[on].shot, version)
    :moving(to) => plan.is_sharp(plan.timeline.keyframes[to - 1].shot, version)
      and plan.is_sharp(plan.timeline.keyframes[to].shot, version)
  }
}

pub fn move_track(plan: Plan, version: Version, index: Int) -> MoveTrack {
  require 0 <= index < plan.timeline.move_count()
  claim joins_keyframes(plan, version, index, result)

  (from, to) = (plan.timeline.keyframes[index].shot, plan.timeline.keyframes[index + 1].shot)
  (start, end) = (plan.frame_of(from, version), plan.frame_of(to, version))
  MoveTrack {
    camera: plan.camera(version),
    start,
    end,
    kept: if from.subject == to.subject { plan.held_area(to) } else { none },
    band_percent: plan.band_percent(version),
    move: Move(plan.camera(version), start, end, to.pace, to.pull_back),
  }
}

spec fn joins_keyframes(plan: Plan, version: Version, index: Int, way: MoveTrack) -> Bool {
  require 0 <= index < plan.timeline.move_count()

  (from, to) = (plan.timeline.keyframes[index].shot, plan.timeline.keyframes[index + 1].shot)
  way.camera == plan.camera(version)
    and way.kept == (if from.subject == to.subject { plan.held_area(to) } else { none })
    and way.band_percent == plan.band_percent(version)
    and way.move.tightest * version.across >= tighter_end(plan, version, index + 1)
}

// Its rectangle after `step` frames, if it lasts for `length`.
pub fn MoveTrack.frame(self, step: Int, length: Int) -> Rect {
  spec is_between = 0 < step < length
  claim if is_between { @camera.cover(result, subject: @kept) == result }
  claim if is_between and @kept is some(area) and @camera.artwork.bounds().contains(area) {
    result.contains(area) or not @camera.can_hold(area)
  }

  if step == 0 { return @start }
  if step == length { return @end }
  (center, scale) = @move.at(F64(step) / F64(length))

  // The move only proposes a frame, so its floating-point sums need no proof.
  band.lowered(@camera.fit(center, scale, subject: @kept), @kept, @band_percent, @camera.artwork)
}

fn frame_at(plan: Plan, version: Version, moves: [MoveTrack], at: Int) -> Rect {
  proved require moves.size == plan.timeline.move_count()
  proved require every i in 0..moves.size {
    move_track(plan, version, i) returns _ and identical(moves[i], move_track(plan, version, i))
  }

  proved require every i in 0..moves.size { joins_keyframes(plan, version, i, moves[i]) }

  claim keeps_to_keyframes(plan, version, at, result)
  claim follows_move_track(plan, version, at, result)
  claim shows_or_reports(plan, version, plan.timeline.kept_at(at), result)
  claim plan.camera(version).cover(result, subject: plan.kept_area(at)) == result

  match plan.timeline.phase_at(at) {
    :resting(on) => plan.frame_of(plan.timeline.keyframes[on].shot, version)
    :moving(next) => {
      (first, last) = plan.timeline.move_ends(next - 1)
      prove moves[next - 1].kept == plan.kept_area(at)
      prove moves[next - 1].camera == plan.camera(version)
      moves[next - 1].frame(at - first, last - first)
    }
  }
}
