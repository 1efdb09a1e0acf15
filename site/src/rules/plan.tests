import ../helpers { Patch, gull, plan_of, rect }
import ./close_ups
import ./framing
import ./pacing
import ./rate { Rate }
import ./subjects
import ./track
import ./widening

// A patch is in hundredths here, so it may be empty, inside out or far over the edge.
type Edit =
  | reframe(at: u8, wanted: Patch<i8>)
  | add_keyframe(at: u8)
  | mark(id: u8, wanted: Patch<i8>)
  | visit(id: u8, at: u8)
  | remove_subject(id: u8)
  | slide(index: u8, to: i16)
  | resize(Artwork)
  | set_rate(Rate)
  | tour
  | keep_in_view(id: u8, index: u8)
  | hold_until(index: u8, leaves: i16)
  | remove_keyframe(index: u8)
  | set_length(i8)
  | widen(Version)
  | push_arrival(index: u8, to: i16)
  | push_departure(index: u8, to: i16)
  | slow_down(index: u8)
  | fit(i16)
  | even_out

fn apply(edit made: Plan, change: Edit) {
  (frames, keyframes) = (made.timeline.frame_count, made.timeline.keyframes.size)
  before = copy made
  match change {
    :reframe(at, wanted) =>
      framing.reframe(edit made, frames * at / 256, wanted.scaled_to(before.artwork, 100))
    :add_keyframe(at) => framing.add_keyframe(edit made, frames * at / 256)
    :mark(id, wanted) => subjects.mark(edit made, id % 3, wanted.scaled_to(before.artwork, 100))
    :visit(id, at) => subjects.visit(edit made, id % 3, frames * at / 256)
    :remove_subject(id) => made.remove_subject(id % 3)
    :slide(index, to) => made.timeline.slide(Int(index) % keyframes, to)
    :resize(artwork) => made = before.resized(artwork)
    :set_rate(chosen) => made.timeline = before.timeline.with_rate(chosen) else return
    :tour => made.timeline = subjects.tour(before) else panic("three subjects always fit")
    :keep_in_view(id, index) => {
      keyframe = before.timeline.keyframes[Int(index) % keyframes]
      made.timeline.set_shot_at(
        keyframe.arrives,
        close_ups.holding(before, keyframe.shot, Int(id % 3)),
      )
    }
    :hold_until(index, leaves) => made.timeline.hold_until(Int(index) % keyframes, leaves)
    :remove_keyframe(index) => made.timeline.remove(Int(index) % keyframes)
    :set_length(count) => made.timeline = before.timeline.with_length(count) else return
    :push_arrival(index, to) => made.timeline.push_arrival(Int(index) % keyframes, to)
    :push_departure(index, to) => made.timeline.push_departure(Int(index) % keyframes, to)
    :slow_down(index) => if keyframes > 1 {
      _ = pacing.slow_down(edit made, Int(index) % (keyframes - 1))
    }
    :fit(count) => made.timeline = pacing.fit(before.timeline, count) catch _ { return }
    :even_out => made.timeline = pacing.even_out(before)
    :widen(version) => {
      soft = before.quality.soft_stretches(version, track.frames(before, version))
      widening.widen(edit made, version, soft.first() else return)
    }
  }
}

// The claims say nothing of a call that panics, which is what this looks for.
test "after any edits, a plan has its frames and can be read back" (
  artwork: Artwork,
  changes: List<Edit>,
) {
  set_time_limit(120s)
  var made = Plan.blank(artwork)
  for change in changes { apply(edit made, change) }
  for version in Version.all {
    expect track.frames(made, version).all(frame => made.artwork.bounds().contains(frame))
  }

  expect json.try_decode<Plan>(json.encode(made)) == made
}

// The gull is at 2000, 2000, so it pulls this framing away from the corner.
const pulled = Shot { framing: rect(0, 0, 1600, 900), subject: gull }

test "a frame that a subject has pulled stays there when the subject is let go, or deleted" {
  var made = plan_of([pulled])
  expect close_ups.holding(made, pulled, none) == Shot { framing: rect(800, 1400, 1600, 900) }
  made.remove_subject(gull)
  expect made.timeline.shot_at(0) == Shot { framing: rect(800, 1400, 1600, 900) }
}

test "subjects and framings keep their places on artwork of another shape" {
  made = plan_of([Shot { framing: rect(4000, 1000, 3200, 1800) }])
  changed = made.resized(Artwork { width: 32_000, height: 4800 })
  expect changed.subjects.get(gull)?.area == rect(4000, 1000, 800, 150)

  // The frame's center would be at 11,200, 950, but the top edge stops it.
  expect changed.timeline.shot_at(0) == Shot { framing: rect(8000, 0, 6400, 3600) }
}

test "a keyframe that's made before the first or after the last eases and pulls back" {
  var made = plan_of([Shot { ..pulled, pace: :steady, pull_back: :half }])
  made.timeline.slide(0, 100)
  at: u8 = each(0, 255)
  drawn = Patch<i8> { x: 0, y: 0, width: 50, height: 50 }
  apply(edit made, each(Edit.add_keyframe(at), Edit.reframe(at, drawn), Edit.visit(gull, at)))
  added = made.timeline.keyframes[if at == 0 { 0 } else { 1 }].shot
  expect added.pace == :eased and added.pull_back == :full
}
