import json
import ../drawn { drawn_plan, move_frames }
import ../helpers { quick_pan }
import ./timeline { Keyframe }

fn with_move_length(plan: Plan, index: Int, length: Int) -> Plan {
  var changed = copy plan
  changed.timeline.push_arrival(index + 1, plan.timeline.keyframes[index].leaves + length)
  changed
}

// The greater of a move's speeds, as measured on the whole video's frames.
fn measured(plan: Plan, index: Int) -> Int {
  found = speed.of_moves(plan.timeline, track.frames(plan, :wide), track.frames(plan, :tall))
  speeds = found[index] else panic("it isn't a cut")
  max(speeds.wide, speeds.tall)
}

test "Slow down goes just far enough on any plan, or else five minutes wouldn't do" (
  seed: u64,
  limit: speed.SpeedLimit,
  room: u8?,
) {
  set_time_limit(120s)
  var before = drawn_plan(seed, 3)
  before.speed_limit = limit
  if room is some(frames) {
    count = before.timeline.rate.frames(300.0) - frames
    before.timeline = before.timeline.with_length(count) else panic("it isn't too long")
  }

  var after = copy before
  if slow_down(edit after, 0) {
    length = after.timeline.move_length(0)
    expect after == with_move_length(before, 0, length) and measured(after, 0) <= limit
    expect length == move_frames or measured(with_move_length(before, 0, length - 1), 0) > limit
    expect measured(after, 1) == measured(before, 1)
  } else {
    expect after == before and measured(with_move_length(before, 0, 99_999), 0) > limit
  }
}

test "Slow down can take the video to exactly five minutes, but not a frame further" {
  // The move needs 59 more frames.
  (count, fits) = each((8941, true), (8942, false))
  var made = quick_pan()
  made.timeline = made.timeline.with_length(count) else panic("it's under five minutes")
  expect slow_down(edit made, 0) == fits
  expect made.timeline.frame_count == if fits { 9000 } else { count }
}

test "Slow down stops at the first length that will do, even if the next is too fast again" {
  var made = drawn_plan(30, 2)
  expect slow_down(edit made, 0)
  length = made.timeline.move_length(0)
  for other in move_frames..=length + 1 {
    expect (measured(with_move_length(made, 0, other), 0) > 120) == (other != length)
  }
}

// These are few and small, so that cuts and ties are common.
type Span = Int where 0 <= it <= 70
data Stop { gap: Span, hold: Span, is_repeat: Bool }
type Stops = List<Stop> where 1 <= it.size <= 6

// A stop that repeats the last one's shot makes a move that goes nowhere.
fn timed_plan(seed: u64, stops: Stops) -> Plan {
  var made = drawn_plan(seed, stops.size)
  var keyframes = List<Keyframe>(), free_from = 0
  for i, stop in stops {
    shot = if stop.is_repeat and i > 0 {
      keyframes[i - 1].shot
    } else {
      made.timeline.keyframes[i].shot
    }

    arrives = free_from + stop.gap
    keyframes.push(Keyframe { arrives, leaves: arrives + stop.hold, shot })
    free_from = arrives + stop.hold + 1
  }

  made.timeline = Timeline.of(made.timeline.rate, free_from + 9, keyframes) else panic("in order")
  made
}

// The rule by which Fit and Even out share time: a frame at a time, until the last keyframe leaves
// at `end`.
fn plainly_shared(line: Timeline, least: [Int], weights: [Int], end: Int) -> List<Keyframe> {
  var lengths = least.list()
  loop {
    var keyframes = copy line.keyframes
    for i in 1..keyframes.size {
      hold = keyframes[i].leaves - keyframes[i].arrives
      keyframes[i].arrives = keyframes[i - 1].leaves + lengths[i - 1]
      keyframes[i].leaves = keyframes[i].arrives + hold
    }

    if keyframes[keyframes.size - 1].leaves >= end { return keyframes }
    needs = List.filled_by(lengths.size, i => F64(weights[i]) / F64(lengths[i]))
    greatest = needs.max() else panic("there's a move")
    lengths[needs.find(greatest) else panic("it's one of them")] += 1
  }
}

test "Fit agrees with a plain model" (seed: u64, stops: Stops, wanted: u16) {
  line = timed_plan(seed, stops).timeline
  count = Int(wanted) % 1000
  least = line.move_lengths().map(it => if it == 1 { 1 } else { 2 })
  weights = line.move_lengths().map(it => if it == 1 { 0 } else { it })
  shortest = plainly_shared(line, least, weights, 0)[stops.size - 1].leaves + 1
  if stops[1..].all(it => it.gap == 0) {
    expect fit(line, count) fails Misfit.only_cuts
  } else if count < shortest {
    expect fit(line, count) fails Misfit.too_short(shortest)
    expect fit(line, shortest).move_lengths() == least
  } else {
    fitted = fit(line, count)
    expect fitted.keyframes == plainly_shared(line, least, weights, count - 1)
    expect fitted.frame_count == count and fit(fitted, count) == fitted
  }
}

test "Fit goes up to five minutes, and can shorten a video that's longer" {
  text = json.encode(quick_pan().timeline).replace(`"frame_count":600`, `"frame_count":18000`)
  long = json.decode<Timeline>(text)
  expect long.is_too_long() and fit(long, 9000).move_lengths() == [8969]
  expect fit(long, 9001) fails Misfit.too_long
}

test "Even out agrees with a plain model, and a second press changes nothing" (
  seed: u64,
  stops: Stops,
) {
  var made = timed_plan(seed, stops)
  line = copy made.timeline
  second = line.rate.per_second.round().to_int_clamped()
  var least = List<Int>(), weights = List<Int>()
  for i, length in line.move_lengths() {
    weight = if length == 1 { 0 } else { measured(with_move_length(made, i, second), i) }
    weights.push(weight)
    least.push(if weight > 0 and length > second { second } else { length })
  }

  made.timeline = even_out(made)
  expect made.timeline.keyframes == plainly_shared(line, least, weights, line.last_departure())
  expect made.timeline.frame_count == line.frame_count and even_out(made) == made.timeline
}
