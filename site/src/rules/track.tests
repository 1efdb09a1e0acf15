import ../drawn { drawn_plan, move_frames }
import ../helpers { gull, plan_of, rect, train }
import ./move { Pace, PullBack }
import ./shot { Shot }

const whole = Shot { framing: rect(0, 0, 16_000, 9000) }
const corner = Shot { framing: rect(0, 0, 4000, 2250) }

test "the camera holds, zooms evenly, and rests until the end" {
  wide = frames(plan_of([whole, corner]), :wide)
  expect wide.size == 300
  expect wide[..31].all(frame => frame == whole.framing) and wide[31] != whole.framing
  expect (F64(wide[60].width) / 1000.0).is_near(8000.0, 0.1)
  expect wide[90..].all(frame => frame == corner.framing) and wide[89] != corner.framing
}

test "a move takes its pace from the keyframe that it arrives at" {
  wide = frames(plan_of([whole, Shot { ..corner, pace: :steady }]), :wide)
  expect (F64(wide[45].width) / 1000.0).is_near(16_000.0 / 2.0.sqrt(), 0.1)
}

test "a subject is reported only if it's held, and only for the version that it doesn't fit" {
  holding = plan_of([Shot { ..corner, subject: gull }, Shot { ..corner, subject: train }])
  expect too_large(holding, :wide).is_empty() and too_large(holding, :tall) == [train]
  expect too_large(plan_of([corner]), :tall).is_empty()
}

// The keyframe that the move leaves keeps its own drawn settings, which shouldn't matter.
fn drawn_move(seed: u64, pace: Pace, pull_back: PullBack) -> Plan {
  var made = drawn_plan(seed, 2)
  arrival = Shot { ..made.timeline.keyframes[1].shot, pace, pull_back }
  made.timeline.set_shot_at(move_frames, arrival)
  made
}

const slow_frames = 400

fn slowed(take made: Plan) -> Plan {
  made.timeline = made.timeline.with_length(slow_frames + 1) else panic("it's only longer")
  made.timeline.slide(1, slow_frames)
  made
}

// The width of a frame of the same shape that reaches from the one center to the other.
fn span(from: Rect, to: Rect) -> F64 {
  (across, down) = (to.center().x - from.center().x, to.center().y - from.center().y)
  max(F64(across.abs()), F64(down.abs()) * F64(from.width) / F64(from.height))
}

// Widths go in steps of up to 16 thousandths of a pixel.
const step = 16.0

test "a drawn move zooms by an equal ratio in equal time, or eases into that" (
  seed: u64,
  version: Version,
  pace: Pace,
) {
  path = frames(drawn_move(seed, pace, :off), version)
  (first, last) = (F64(path[0].width), F64(path[move_frames].width))
  for at, frame in path {
    time = F64(at) / F64(move_frames)
    progress = if pace == :steady { time } else { 3.0 * time.pow(2.0) - 2.0 * time.pow(3.0) }
    even = first * (last / first).pow(progress)

    // The route's own frames are rounded too, which shifts a width by a share of itself.
    expect F64(frame.width).is_near(even, step + even * step / min(first, last))
  }
}

test "a drawn move pulls back if it's long in that version, and only then" (
  seed: u64,
  version: Version,
  pace: Pace,
) {
  made = drawn_move(seed, pace, each(PullBack.half, PullBack.full))
  direct = frames(drawn_move(seed, pace, :off), version)
  larger = F64(max(direct[0].width, direct[move_frames].width))
  excess = span(direct[0], direct[move_frames]) - larger
  if excess <= 0.0 { expect frames(made, version) == direct }

  // Less than a few steps could be rounded away.
  room = F64(made.camera(version).largest_width()) - larger
  if min(excess, room) > 4.0 * step { expect frames(made, version) != direct }
}

// If the two ends are of one size, the least and the most that it may widen are the same.
fn expect_pull_back(made: Plan, version: Version, share: F64) {
  path = frames(slowed(made), version)
  (first, last) = (F64(path[0].width), F64(path[slow_frames].width))
  wanted = max(0.0, span(path[0], path[slow_frames]) - max(first, last)) * share

  // So as to curve away from the edges, it gains at most three quarters of the room that's left.
  largest = F64(made.camera(version).largest_width())
  least = (first + last) / 2.0 + min(wanted, (largest - max(first, last)) * 0.75)
  most = max(first, last) + min(wanted, (largest - max(first, last)) * 0.75)

  // The very top can fall between two frames, and so be missed by up to one frame's change.
  top = path.map(it => F64(it.width)).sorted().reversed()
  missed = top[0] - top[2] + step
  expect least - missed - step <= top[0] <= most + step
}

test "a drawn journey widens by as much as its centers are too far apart, or by half of that" (
  seed: u64,
  version: Version,
  pace: Pace,
) {
  (pull_back, share) = each((PullBack.full, 1.0), (PullBack.half, 0.5))
  var made = drawn_move(seed, pace, pull_back)
  expect_pull_back(made, version, share)

  (start, wide) = (made.timeline.keyframes[0].shot.framing, made.camera(:wide))
  made.timeline.change_shots(it => Shot {
    framing: wide.cover(Rect.around(it.framing.center(), start.width, start.height)),
    pace,
    pull_back,
  })

  expect_pull_back(made, version, share)
}

// If a kept subject can't be cleared at one end, the band can take a move off its straight line.
fn may_bend(made: Plan, version: Version) -> Bool {
  subject = made.kept_area(1) else return false
  made.timeline.keyframes.any(it => {
    band.area(made.frame_of(it.shot, version), made.band_percent(version)).y < subject.bottom()
  })
}

test "a drawn steady move feels as fast all the way" (seed: u64, version: Version) {
  var made = drawn_plan(seed, 2)
  made.timeline.change_shots(it => Shot { ..it, pace: :steady })
  if may_bend(made, version) { made.tall_captions = 0 }
  path = frames(slowed(made), version)
  speeds = List.filled_by(slow_frames, at => {
    (a, b) = (path[at], path[at + 1])
    panned = F64(b.center().x - a.center().x).hypot(F64(b.center().y - a.center().y))
    longer_side = F64(max(a.width + b.width, a.height + b.height)) / 2.0
    (2.0 * panned / longer_side).hypot((F64(b.width) / F64(a.width)).ln())
  })

  usual = speeds.sum() / F64(slow_frames)
  rounding = 2.0 * step / F64(min(path[0].width, path[slow_frames].width))
  for speed in speeds { expect speed.is_near(usual, usual * 0.01 + rounding) }
}

test "a drawn move never widens again once it has begun to close in" (seed: u64, version: Version) {
  path = frames(drawn_plan(seed, 2), version)
  var is_closing = false
  for at in 1..path.size {
    if path[at].width < path[at - 1].width { is_closing = true }
    if is_closing { expect path[at].width <= path[at - 1].width }
  }
}
