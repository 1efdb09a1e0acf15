import ../drawn { drawn_plan, move_frames }
import ../helpers { quick_pan }

fn with_move_length(plan: Plan, index: Int, length: Int) -> Plan {
  var changed = copy plan
  changed.timeline.push_arrival(index + 1, plan.timeline.keyframes[index].leaves + length)
  changed
}

// The greater of a move's speeds, as measured on the whole video's frames.
fn measured(plan: Plan, index: Int) -> Int {
  found = speed.of_moves(plan.timeline, track.frames(plan, :wide), track.frames(plan, :tall))
  speeds = found[index] else panic("it isn't a cut")
  max(speeds.wide, speeds.tall)
}

test "Slow down goes just far enough on any plan, or else five minutes wouldn't do" (
  seed: u64,
  limit: speed.SpeedLimit,
  room: u8?,
) {
  set_time_limit(120s)
  var before = drawn_plan(seed, 3)
  before.speed_limit = limit
  if room is some(frames) {
    count = before.timeline.rate.frames(300.0) - frames
    before.timeline = before.timeline.with_length(count) else panic("it isn't too long")
  }

  var after = copy before
  if slow_down(edit after, 0) {
    length = after.timeline.move_length(0)
    expect after == with_move_length(before, 0, length) and measured(after, 0) <= limit
    expect length == move_frames or measured(with_move_length(before, 0, length - 1), 0) > limit
    expect measured(after, 1) == measured(before, 1)
  } else {
    expect after == before and measured(with_move_length(before, 0, 99_999), 0) > limit
  }
}

test "Slow down can take the video to exactly five minutes, but not a frame further" {
  // The move needs 59 more frames.
  (count, fits) = each((8941, true), (8942, false))
  var made = quick_pan()
  made.timeline = made.timeline.with_length(count) else panic("it's under five minutes")
  expect slow_down(edit made, 0) == fits
  expect made.timeline.frame_count == if fits { 9000 } else { count }
}

test "Slow down stops at the first length that will do, even if the next is too fast again" {
  var made = drawn_plan(30, 2)
  expect slow_down(edit made, 0)
  length = made.timeline.move_length(0)
  for other in move_frames..=length + 1 {
    expect (measured(with_move_length(made, 0, other), 0) > 120) == (other != length)
  }
}
