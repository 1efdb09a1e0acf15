import ../drawn { drawn_plan, move_frames }
import ../helpers { rect, tower_plan, upright }
import ./plan { Plan }
import ./shot { Shot }
import ./track

// The tall frame of a keyframe that holds the subject, with a band of this height.
fn tall_frame(take made: Plan, subject: Rect, framing: Rect, percent: Percent) -> Rect {
  made.set_subject(1, "Tower", subject)
  made.tall_captions = percent
  made.frame_of(Shot { framing, subject: 1 }, :tall)
}

test "a frame stops at the artwork's bottom edge, with its subject still under the band" {
  (subject, framing) = (rect(5700, 6900, 600, 800), rect(4080, 5700, 3840, 2160))
  expect tall_frame(tower_plan(), subject, framing, 13).y == 5_820_800
  expect tall_frame(tower_plan(), subject, framing, each(14, 40)).y == 5_840_000
}

test "a frame stops at its subject's top, and doesn't grow to make room" {
  (subject, framing) = (rect(5700, 2600, 600, 1800), rect(4080, 2400, 3840, 2160))
  expect tall_frame(tower_plan(), subject, framing, 16).y == 2_585_600
  expect tall_frame(tower_plan(), subject, framing, each(17, 40))
    == Rect { x: 5_392_500, y: 2_600_000, width: 1_215_000, height: 2_160_000 }
}

test "no more is cut off a subject that's too high for any tall frame" {
  (subject, framing) = (rect(1000, 1000, 600, 9000), rect(0, 4000, 4000, 2250))
  expect tall_frame(Plan.blank(upright), subject, framing, each(0, 1, 40))
    == Rect { x: 0, y: 1_569_445, width: 4_000_000, height: 7_111_111 }
}

test "a band that isn't a whole thousandth of a pixel high is cleared completely" {
  frame = Rect { x: 0, y: 0, width: 9009, height: 16_016 }
  expect lowered(frame, rect(0, 15, 1, 1), 1, upright).y == 145
}

// The rule for being clear of the band: the subject's bottom is at or above the band's top.
fn plainly_clear(frame: Rect, subject: Rect, percent: Int) -> Bool {
  (subject.y + subject.height) * 100 <= frame.y * 100 + frame.height * (100 - percent)
}

test "a move is lowered further than the line between its ends, if that clears its subject" {
  var made = tower_plan()
  made.set_subject(1, "Tower", rect(5700, 2600, 600, 1800))
  made.timeline.set_shot_at(120, Shot { framing: rect(2160, 200, 7680, 4320), subject: 1 })
  made.tall_captions = 25
  tall = track.frames(made, :tall)
  expect tall[30].y == 2_600_000 and tall[120].y == 1_160_000

  // There's room for the tower and the band once the frame is 2400 high.
  for frame in tall {
    expect plainly_clear(frame, rect(5700, 2600, 600, 1800), 25) == (frame.height >= 2_400_000)
    expect frame.height >= 2_400_000 or frame.y == 2_600_000
  }
}

test "a drawn move that's clear at both ends is clear all the way" (seed: u64, percent: Percent) {
  var made = drawn_plan(seed, 2)
  made.tall_captions = percent
  made.timeline.change_shots(it => Shot { ..it, subject: 1 })
  (tall, subject) = (track.frames(made, :tall), made.kept_area(0) else panic("it's held"))
  if [tall[0], tall[move_frames]].all(it => plainly_clear(it, subject, percent)) {
    for frame in tall { expect plainly_clear(frame, subject, percent) }
  }
}
