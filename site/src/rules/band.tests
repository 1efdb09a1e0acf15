import ../helpers { rect, tower_plan, upright }
import ./plan { Plan }
import ./shot { Shot }
import ./track

// The tall frame of a keyframe that holds the subject, with a band of this height.
fn tall_frame(take made: Plan, subject: Rect, framing: Rect, percent: Percent) -> Rect {
  made.set_subject(1, "Tower", subject)
  made.tall_captions = percent
  made.frame_of(Shot { framing, subject: 1 }, :tall)
}

test "a frame stops at the artwork's bottom edge, with its subject still under the band" {
  (subject, framing) = (rect(5700, 6900, 600, 800), rect(4080, 5700, 3840, 2160))
  expect tall_frame(tower_plan(), subject, framing, 13).y == 5_820_800
  expect tall_frame(tower_plan(), subject, framing, each(14, 40)).y == 5_840_000
}

test "a frame stops at its subject's top, and doesn't grow to make room" {
  (subject, framing) = (rect(5700, 2600, 600, 1800), rect(4080, 2400, 3840, 2160))
  expect tall_frame(tower_plan(), subject, framing, 16).y == 2_585_600
  expect tall_frame(tower_plan(), subject, framing, each(17, 40))
    == Rect { x: 5_392_500, y: 2_600_000, width: 1_215_000, height: 2_160_000 }
}

test "no more is cut off a subject that's too high for any tall frame" {
  (subject, framing) = (rect(1000, 1000, 600, 9000), rect(0, 4000, 4000, 2250))
  expect tall_frame(Plan.blank(upright), subject, framing, each(0, 1, 40))
    == Rect { x: 0, y: 1_569_445, width: 4_000_000, height: 7_111_111 }
}

test "a band that isn't a whole thousandth of a pixel high is cleared completely" {
  frame = Rect { x: 0, y: 0, width: 9009, height: 16_016 }
  expect lowered(frame, rect(0, 15, 1, 1), 1, upright).y == 145
}
