// The edits that choose how long the moves last.
import ./geometry { Rect }
import ./plan { Plan }
import ./rate { Rate }
import ./sharing { share_out }
import ./speed
import ./timeline { Timeline, has_same_stops, is_pushed, is_retimed, longest_video }
import ./track { MoveTrack }

part lemmas/pacing

// Why Fit refused. `shortest` is the fewest frames that it would accept.
pub type Misfit = only_cuts | too_long | too_short(shortest: Int)

// Both versions of a move, to be tried at other lengths than it has.
data Trial { wide: MoveTrack, tall: MoveTrack, rate: Rate }

fn Trial.new(plan: Plan, index: Int) -> Trial {
  Trial {
    wide: track.move_track(plan, :wide, index),
    tall: track.move_track(plan, :tall, index),
    rate: plan.timeline.rate,
  }
}

// The faster version's speed from one frame to the next, if the move lasted for `length`.
fn Trial.speed_at(self, step: Int, length: Int) -> Int {
  max(
    speed.between(@wide.frame(step, length), @wide.frame(step + 1, length), @rate),
    speed.between(@tall.frame(step, length), @tall.frame(step + 1, length), @rate),
  )
}

fn Trial.top_speed(self, length: Int) -> Int {
  var top = 0
  for step in 0..length { top = max(top, @speed_at(step, length)) }

  top
}

// Lengthens a move until it isn't too fast. Returns false if the video would be too long by then.
pub fn slow_down(edit plan: Plan, index: Int) -> Bool {
  require 0 <= index < plan.timeline.move_count()
  spec before = (old plan).timeline

  // It clears the move's warning, or else changes nothing.
  claim if result and is_measurable(plan) { not is_too_fast(plan, index) }
  claim result or identical(plan, old plan)
  claim is_lengthened(before, plan.timeline, index) and plan.speed_limit == (old plan).speed_limit

  // It takes the first length that will do, and only refuses if none that fits would.
  spec least = before.move_length(index)
  spec first = Trial(old plan, index)
    .first_slow_length(least, least + before.spare_frames(), (old plan).speed_limit)
  claim if result { first == plan.timeline.move_length(index) } else { first is none }

  now = plan.timeline.move_length(index)
  most = now + plan.timeline.spare_frames()
  trial = Trial(plan, index)
  length = trial.first_slow_length(now, most, plan.speed_limit) else return false
  plan.timeline.push_arrival(index + 1, plan.timeline.keyframes[index].leaves + length)
  proof if is_measurable(plan) and length > 1 {
    trial_foretells_warning(old plan, plan, index, trial, length, plan.speed_limit)
  }

  true
}

// Only this move is longer. All that's later has shifted by as much, but not past five minutes.
spec fn is_lengthened(before: Timeline, after: Timeline, index: Int) -> Bool {
  require 0 <= index < before.move_count()

  added = after.frame_count - before.frame_count
  0 <= added <= before.spare_frames()
    and is_retimed(before, after)
    and is_pushed(before, after, index, added)
    and after.keyframes[index] == before.keyframes[index]
}

spec fn is_too_fast(plan: Plan, index: Int) -> Bool {
  require 0 <= index < plan.timeline.move_count()

  speed.is_too_fast(plan.timeline, track.frames(plan, :wide), index, plan.speed_limit)
    or speed.is_too_fast(plan.timeline, track.frames(plan, :tall), index, plan.speed_limit)
}

spec fn Trial.is_over(self, length: Int, limit: Int) -> Bool {
  is_ever_over(@wide, @rate, length, limit) or is_ever_over(@tall, @rate, length, limit)
}

spec fn is_ever_over(way: MoveTrack, rate: Rate, length: Int, limit: Int) -> Bool {
  any step in 0..length { is_over_at(way, rate, step, length, limit) }
}

spec fn is_over_at(way: MoveTrack, rate: Rate, step: Int, length: Int, limit: Int) -> Bool {
  opaque

  speed.between(way.frame(step, length), way.frame(step + 1, length), rate) > limit
}

// This is only false if working out the frames or their speeds would panic.
spec fn is_measurable(plan: Plan) -> Bool {
  opaque

  if not (track.frames(plan, :wide) returns _ and track.frames(plan, :tall) returns _) {
    return false
  }

  speed.of_moves(plan.timeline, track.frames(plan, :wide), track.frames(plan, :tall)) returns _
}

// A longer move can be faster, since its frames fall elsewhere on the route, so each length is
// tried in turn. That's quick, because most are too fast at about the same step as the one before.
fn Trial.first_slow_length(self, least: Int, most: Int, limit: Int) -> Int? {
  require least >= 1
  claim if result is some(length) { least <= length <= most and not @is_over(length, limit) }
  claim every length in least..(result else (most + 1)) { @is_over(length, limit) }

  var step = 0
  for length in least..=most { step = @fast_step(length, limit, step) else return length }

  none
}

// Finds a step that's over the limit. It looks from `start` to the end, and then goes round.
fn Trial.fast_step(self, length: Int, limit: Int, start: Int) -> Int? {
  require 0 <= start <= length
  claim (result is not none) == @is_over(length, limit)

  for step in start..length {
    invariant every past in start..step { not is_over_at(@wide, @rate, past, length, limit) }
    invariant every past in start..step { not is_over_at(@tall, @rate, past, length, limit) }

    if @speed_at(step, length) > limit { return step }
  }

  for step in 0..start {
    invariant every past in 0..step { not is_over_at(@wide, @rate, past, length, limit) }
    invariant every past in 0..step { not is_over_at(@tall, @rate, past, length, limit) }

    if @speed_at(step, length) > limit { return step }
  }

  none
}

// Stretches or squeezes the moves in proportion, so that the last hold ends a video this long.
pub fn fit(line: Timeline, frame_count: Int) -> Timeline {
  claim if succeeds {
    result.frame_count == frame_count
      and result.last_departure() == frame_count - 1
      and not result.is_too_long()
      and has_same_stops(line, result)
      and has_same_cuts(line, result)
  }

  // It refuses only when it has to. The shortest video has no move over two frames.
  spec has_move = any i in 0..line.move_count() { not line.is_cut(i) }
  spec shortest = line.last_departure()
    + 1
    - line.move_lengths().sum()
    + line.move_lengths().sum(it => min(it, 2))
  claim succeeds == (has_move and shortest <= frame_count <= longest_video(line.rate))

  lengths = line.move_lengths()
  if lengths.all(it => it == 1) { fail Misfit.only_cuts }
  if frame_count > longest_video(line.rate) { fail Misfit.too_long }

  // A cut starts at its one frame, and has no weight to gain another.
  least = lengths.map(it => min(it, 2))
  weights = lengths.map(it => if it == 1 { 0 } else { it })
  fixed = line.last_departure() + 1 - lengths.sum()
  if frame_count < fixed + least.sum() { fail Misfit.too_short(fixed + least.sum()) }
  line.with_move_lengths(share_out(frame_count - fixed, least, weights), frame_count)
}

// Shares the moves' time by how fast each is, so that their speeds come out about the same.
pub fn even_out(plan: Plan) -> Timeline {
  claim has_same_stops(plan.timeline, result) and has_same_cuts(plan.timeline, result)
  claim result.frame_count == plan.timeline.frame_count
  claim result.keyframes.last() == plan.timeline.keyframes.last()

  // No move is squeezed to under a second, or any further if it's under one already.
  claim every i in 0..result.move_count() {
    result.move_length(i) >= min(plan.timeline.move_length(i), plan.timeline.rate.frames(1.0))
  }

  line = plan.timeline
  (lengths, second) = (line.move_lengths(), line.rate.frames(1.0))
  prove second >= 2 by { cases line.rate }
  weights = List.filled_by(lengths.size, i => if line.is_cut(i) {
    0
  } else {
    Trial(plan, i).top_speed(second)
  })

  least = List.filled_by(lengths.size, i => if weights[i] == 0 {
    lengths[i]
  } else {
    min(lengths[i], second)
  })

  line.with_move_lengths(share_out(lengths.sum(), least, weights), line.frame_count)
}

spec fn has_same_cuts(before: Timeline, after: Timeline) -> Bool {
  after.move_count() == before.move_count()
    and every i in 0..before.move_count() { after.is_cut(i) == before.is_cut(i) }
}
