import ../helpers { gull, plan_of, rect, train }
import ./shot { Shot }

const whole = Shot { framing: rect(0, 0, 16_000, 9000) }
const corner = Shot { framing: rect(0, 0, 4000, 2250) }

test "the camera holds, zooms evenly, and rests until the end" {
  wide = frames(plan_of([whole, corner]), :wide)
  expect wide.size == 300
  expect wide[..31].all(frame => frame == whole.framing) and wide[31] != whole.framing
  expect (F64(wide[60].width) / 1000.0).is_near(8000.0, 0.1)
  expect wide[90..].all(frame => frame == corner.framing) and wide[89] != corner.framing
}

test "a move takes its pace from the keyframe that it arrives at" {
  wide = frames(plan_of([whole, Shot { ..corner, pace: :steady }]), :wide)
  expect (F64(wide[45].width) / 1000.0).is_near(16_000.0 / 2.0.sqrt(), 0.1)
}

test "a subject is reported only if it's held, and only for the version that it doesn't fit" {
  holding = plan_of([Shot { ..corner, subject: gull }, Shot { ..corner, subject: train }])
  expect too_large(holding, :wide).is_empty() and too_large(holding, :tall) == [train]
  expect too_large(plan_of([corner]), :tall).is_empty()
}
