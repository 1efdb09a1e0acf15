part of track

// A move's track gives each of its frames, including the two that belong to the holds.
proof fn move_track_gives_frame(plan: Plan, version: Version, index: Int, step: Int) {
  require 0 <= index < plan.timeline.move_count() and 0 <= step <= plan.timeline.move_length(index)
  require not plan.timeline.is_cut(index) and frames(plan, version) returns _
  claim move_track(plan, version, index) returns _
  claim move_track(plan, version, index).frame(step, plan.timeline.move_length(index)) returns _
  claim move_track(plan, version, index).frame(step, plan.timeline.move_length(index))
    == frames(plan, version)[plan.timeline.keyframes[index].leaves + step]

  first = plan.timeline.keyframes[index].leaves
  at = first + step
  if step == 0 {
    prove frames(plan, version)[at] == plan.frame_of(plan.timeline.keyframes[index].shot, version)
  } else if step == plan.timeline.move_length(index) {
    prove frames(plan, version)[at]
      == plan.frame_of(plan.timeline.keyframes[index + 1].shot, version)
  } else {
    prove plan.timeline.phase_at(at) == :moving(index + 1)
    prove follows_move_track(plan, version, at, frames(plan, version)[at])
  }
}

// It goes on doing so, however the plan is retimed.
pub proof fn move_track_outlasts_retiming(
  before: Plan,
  after: Plan,
  version: Version,
  index: Int,
  step: Int,
) {
  require before.artwork == after.artwork and identical(before.subjects, after.subjects)
  require before.band_percent(version) == after.band_percent(version)
  require is_retimed(before.timeline, after.timeline) and 0 <= index < after.timeline.move_count()
  require 0 <= step <= after.timeline.move_length(index) and not after.timeline.is_cut(index)
  require move_track(before, version, index) returns _ and frames(after, version) returns _
  claim move_track(before, version, index).frame(step, after.timeline.move_length(index)) returns _
  claim move_track(before, version, index).frame(step, after.timeline.move_length(index))
    == frames(after, version)[after.timeline.keyframes[index].leaves + step]

  move_track_gives_frame(after, version, index, step)
  prove before.timeline.keyframes[index].shot == after.timeline.keyframes[index].shot
  prove before.timeline.keyframes[index + 1].shot == after.timeline.keyframes[index + 1].shot
  prove identical(move_track(before, version, index), move_track(after, version, index))
}

// The band never changes any frame of the wide version.
pub proof fn wide_ignores_the_band(before: Plan, after: Plan, at: Int) {
  require before.artwork == after.artwork and identical(before.subjects, after.subjects)
  require identical(before.timeline, after.timeline) and 0 <= at < before.timeline.frame_count
  require frames(before, :wide) returns _ and frames(after, :wide) returns _
  claim frames(before, :wide)[at] == frames(after, :wide)[at]

  if before.timeline.phase_at(at) is :moving(to) {
    step = at - before.timeline.keyframes[to - 1].leaves
    move_track_gives_frame(before, :wide, to - 1, step)
    move_track_outlasts_retiming(before, after, :wide, to - 1, step)
  }
}

// In a move, too, the band only takes the route's own frame down, by just enough.
pub proof fn band_only_lowers_a_move(way: MoveTrack, step: Int, length: Int) {
  require 0 < step < length and way.frame(step, length) returns _

  spec proposed = way.move.at(F64(step) / F64(length))
  spec plain = way.camera.fit(proposed.0, proposed.1, subject: way.kept)
  claim if way.band_percent == 0 { way.frame(step, length) == plain }
  claim band.is_lowered(
    plain,
    way.frame(step, length),
    way.kept,
    way.band_percent,
    way.camera.artwork,
  )
}

// Wherever a subject is kept, it's clear of the band, or else the tall frame can go no lower.
pub proof fn kept_subject_is_above_the_band(plan: Plan, at: Int) {
  require 0 <= at < plan.timeline.frame_count and frames(plan, :tall) returns _
  claim band.is_low_enough(
    frames(plan, :tall)[at],
    plan.kept_area(at),
    plan.tall_captions,
    plan.artwork,
  )

  match plan.timeline.phase_at(at) {
    :resting(on) => band_only_lowers_a_keyframe(plan, plan.timeline.keyframes[on].shot, :tall)
    :moving(to) => {
      step = at - plan.timeline.keyframes[to - 1].leaves
      move_track_gives_frame(plan, :tall, to - 1, step)
      band_only_lowers_a_move(
        move_track(plan, :tall, to - 1),
        step,
        plan.timeline.move_length(to - 1),
      )
    }
  }
}
