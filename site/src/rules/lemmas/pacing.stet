part of pacing

// However a plan is retimed, a move is then too fast just if its trial was at the new length.
proof fn trial_foretells_warning(
  before: Plan,
  after: Plan,
  index: Int,
  trial: Trial,
  length: Int,
  limit: Int,
) {
  require before.artwork == after.artwork and identical(before.subjects, after.subjects)
  require before.tall_captions == after.tall_captions
  require is_retimed(before.timeline, after.timeline) and 0 <= index < after.timeline.move_count()
  require Trial(before, index) returns _ and identical(trial, Trial(before, index))
  require length == after.timeline.move_length(index) and length > 1
  require limit == after.speed_limit and is_measurable(after)
  claim is_too_fast(after, index) == trial.is_over(length, limit)

  prove track.frames(after, :wide) returns _ and track.frames(after, :tall) returns _

  (wide, tall) = (track.frames(after, :wide), track.frames(after, :tall))
  first = after.timeline.keyframes[index].leaves
  prove speed.of_moves(after.timeline, wide, tall) returns _
  prove speed.of_moves(after.timeline, wide, tall)[index] is not none
  prove every step in 0..=length {
    trial.wide.frame(step, length) returns _
      and trial.wide.frame(step, length) == wide[first + step]
  } by {
    track.move_track_outlasts_retiming(before, after, :wide, index, step)
  }

  prove every step in 0..=length {
    trial.tall.frame(step, length) returns _
      and trial.tall.frame(step, length) == tall[first + step]
  } by {
    track.move_track_outlasts_retiming(before, after, :tall, index, step)
  }

  same_frames_are_as_fast(trial.wide, after.timeline, wide, index, limit)
  same_frames_are_as_fast(trial.tall, after.timeline, tall, index, limit)
}

proof fn same_frames_are_as_fast(
  way: MoveTrack,
  line: Timeline,
  frames: [Rect],
  index: Int,
  limit: Int,
) {
  require frames.size == line.frame_count and 0 <= index < line.move_count()

  spec first = line.keyframes[index].leaves
  spec length = line.move_length(index)

  require length > 1
    and every step in 0..=length { way.frame(step, length) == frames[first + step] }

  require every step in 0..=length { way.frame(step, length) returns _ }
  require every step in 0..length { speed.at_step(frames, first, step, line.rate) returns _ }

  claim speed.is_too_fast(line, frames, index, limit) == is_ever_over(way, line.rate, length, limit)

  prove every step in 0..length {
    (speed.at_step(frames, first, step, line.rate) > limit)
      == is_over_at(way, line.rate, step, length, limit)
  } by {
    prove way.frame(step, length) == frames[first + step]
    prove way.frame(step + 1, length) == frames[first + step + 1]
  }
}
