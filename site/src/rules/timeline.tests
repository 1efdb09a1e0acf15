import ../helpers { rect }

const any_shot = Shot { framing: rect(0, 0, 160, 90) }

fn maybe_timeline(spans: [(Int, Int)]) -> Timeline? {
  Timeline.of(:fps_30, 300, spans.map(((arrives, leaves)) => Keyframe {
    arrives,
    leaves,
    shot: any_shot,
  }))
}

fn three() -> Timeline {
  maybe_timeline([(30, 60), (120, 150), (240, 270)]) else panic("in order")
}

fn Timeline.spans(self) -> List<(Int, Int)> { @keyframes.map(it => (it.arrives, it.leaves)) }

test "keyframes that overlap, run past the end or are missing are refused" {
  expect maybe_timeline([(0, 10), (10, 20)]) is none
  expect maybe_timeline([(50, 60), (10, 20)]) is none
  expect maybe_timeline([(0, 300)]) is none
  expect maybe_timeline([]) is none
}

test "the camera rests through each hold, and outside the first and last" {
  phases = [0, 60, 61, 119, 120, 150, 151, 299].map(frame => three().phase_at(frame))
  expect phases == [
    :resting(0), :resting(0), :moving(1), :moving(1), :resting(1), :resting(1), :moving(2),
    :resting(2),
  ]
}

test "a shot goes to the keyframe that's there, or else to a new one" {
  var line = three()
  other = Shot { ..any_shot, subject: 7 }
  for frame in [150, 151, 0, 299] { line.set_shot_at(frame, other) }
  expect line.spans() == [(0, 0), (30, 60), (120, 150), (151, 151), (240, 270), (299, 299)]
  expect line.keyframes.map(it => it.shot == other) == [true, false, true, true, false, true]
}

test "a keyframe and its hold stop at the neighbors" {
  var line = three()
  line.slide(1, 0)
  line.slide(2, 999)
  line.hold_until(0, -5)
  expect line.spans() == [(30, 30), (61, 91), (269, 299)]
  line.hold_until(1, 999)
  expect line.spans()[1] == (61, 268)
}

test "pushing shifts all that's later, and stops at frame 0, the previous keyframe or no hold" {
  var line = three()
  line.push_arrival(0, -9)
  expect line.spans() == [(0, 30), (90, 120), (210, 240)] and line.frame_count == 270
  line.push_arrival(1, 0)
  expect line.spans() == [(0, 30), (31, 61), (151, 181)] and line.frame_count == 211
  line.push_departure(1, 0)
  expect line.spans() == [(0, 30), (31, 31), (121, 151)] and line.frame_count == 181
  line.push_departure(2, 400)
  expect line.spans() == [(0, 30), (31, 31), (121, 400)] and line.frame_count == 430
}

test "pushing stops at five minutes" {
  var line = three()
  if each(true, false) { line.push_arrival(1, 99_999) } else { line.push_departure(1, 99_999) }
  expect line.spans()[2] == (8940, 8970) and line.frame_count == 9000
}

test "pushing can shorten a video that's over five minutes, but can't lengthen it" {
  long = Timeline { ..three(), frame_count: 18_000 }
  var line = copy long
  line.push_arrival(1, 121)
  line.push_departure(1, 151)
  expect line == long
  line.push_arrival(1, 110)
  expect line.spans() == [(30, 60), (110, 140), (230, 260)] and line.frame_count == 17_990
}

test "the only keyframe can't be removed" {
  var line = three()
  for _ in 0..3 { line.remove(0) }
  expect line.spans() == [(240, 270)]
}

test "a shorter video cuts the last hold, but loses no keyframe" {
  expect three().with_length(241)?.spans() == [(30, 60), (120, 150), (240, 240)]
  expect three().with_length(240) is none
}

test "another frame rate keeps the moments, unless two would meet" {
  slower = three().with_rate(:fps_24) else panic("there's room")
  expect slower.frame_count == 240 and slower.spans() == [(24, 48), (96, 120), (192, 216)]
  crowded = maybe_timeline([(2, 2), (3, 3)]) else panic("in order")
  expect crowded.with_rate(:fps_24) is none
}

test "a slower rate keeps a keyframe on the last frame, and a video of one frame" {
  for (count, wanted) in [(600, 240), (1, 1)] {
    last = Keyframe { arrives: count - 1, leaves: count - 1, shot: any_shot }
    slower = Timeline.of(:fps_60, count, [last])?.with_rate(:fps_24) else panic("there's room")
    expect slower.frame_count == wanted and slower.spans() == [(wanted - 1, wanted - 1)]
  }
}

test "another rate keeps any video's length and moments, or refuses one that's too long" (
  from: Rate,
  to: Rate,
  frame_count: FrameCount,
  shares: (u8, u8),
) {
  arrives = frame_count * min(shares.0, shares.1) / 256
  leaves = frame_count * max(shares.0, shares.1) / 256
  only = Keyframe { arrives, leaves, shot: any_shot }
  found = Timeline { rate: from, frame_count, keyframes: [only] }.with_rate(to)
  if frame_count <= from.frames(300.0) { expect found is not none }

  changed = found else return
  moved = changed.keyframes[0]
  for (before, after) in [
    (Int(frame_count), Int(changed.frame_count)),
    (arrives, moved.arrives),
    (leaves, moved.leaves),
  ] {
    // A moment on the last frame may be rounded once with the length, and again to stay inside it.
    expect to.seconds(after).is_near(from.seconds(before), 1.5 / to.per_second)
  }
}
