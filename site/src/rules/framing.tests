import ../helpers { Patch, gull, plan_of, rect }
import ./camera { Version }
import ./close_ups
import ./geometry { Artwork }
import ./sample
import ./shot { TallHeight, TallShift }
import ./timeline { Timeline }

test "the lighthouse stays in both versions on either side of a new keyframe" {
  var made = sample.harbor()
  second = close_ups.holding(made, made.timeline.keyframes[1].shot, 1)
  made.timeline.set_shot_at(120, second)
  reframe(edit made, 120, Rect.around(second.framing.center(), 12_000_000, 0))
  add_keyframe(edit made, 75)
  for version in Version.all {
    expect track.frames(made, version)[..151].all(it => it.contains(rect(1500, 3820, 840, 2560)))
  }
}

test "adding a keyframe where there's one already leaves its settings alone" {
  shot = Shot {
    framing: rect(0, 0, 16_000, 9000),
    subject: gull,
    tall_shift: -90,
    tall_height: 250,
  }

  var made = plan_of([shot])
  add_keyframe(edit made, 10)
  expect made == plan_of([shot])
}

test "of the settings that give the same tall frame, a new keyframe gets the least" {
  shot = Shot {
    framing: rect(0, 0, 16_000, 9000),
    subject: gull,
    tall_shift: -90,
    tall_height: 250,
  }

  var made = plan_of([shot])
  add_keyframe(edit made, 200)
  expect made.timeline.shot_at(200) == Shot { ..shot, tall_shift: 0, tall_height: 107 }
}

data Stop { framing: Patch, is_free: Bool, tall_shift: TallShift, tall_height: TallHeight }

// The camera rests until frame 2, moves until frame 8, and then rests again.
data TwoStops { artwork: Artwork, subject: Patch, stops: [Stop; 2] }
type FreeFrame = Int where 0 <= it <= 10 and it != 2 and it != 8

fn TwoStops.planned(self) -> Plan {
  keyframes = List.filled_by(2, i => Keyframe {
    arrives: 2 + i * 6,
    leaves: 2 + i * 6,
    shot: Shot {
      framing: @stops[i].framing.on(@artwork),
      subject: if @stops[i].is_free { none } else { gull },
      tall_shift: @stops[i].tall_shift,
      tall_height: @stops[i].tall_height,
    },
  })

  var made = Plan(@artwork, Timeline.of(:fps_30, 11, keyframes) else panic("they're in order"))
  made.set_subject(gull, "Gull", @subject.on(@artwork))
  made
}

fn TwoStops.keeps_subject(self, frame: FreeFrame) -> Bool {
  (frame > 8 or not @stops[0].is_free) and (frame < 2 or not @stops[1].is_free)
}

test "no setting of a slider comes nearer to the old tall frame than a new keyframe's" (
  setup: TwoStops,
  frame: FreeFrame,
) {
  var made = setup.planned()
  before = track.frames(made, :tall)[frame]
  add_keyframe(edit made, frame)
  after = track.frames(made, :tall)[frame]
  if frame < 2 or frame > 8 { expect after == before }

  added = made.timeline.shot_at(frame) else panic("a keyframe was added")
  for tall_height in 100..=317 {
    other = made.frame_of(Shot { ..added, tall_height }, :tall)
    expect (after.height - before.height).abs() <= (other.height - before.height).abs()
  }

  for tall_shift in -100..=100 {
    other = made.frame_of(Shot { ..added, tall_shift }, :tall)
    expect (after.center().x - before.center().x).abs()
      <= (other.center().x - before.center().x).abs()
  }
}

test "a drawn keyframe stays where it's put, and holds a kept subject that's all inside it" (
  setup: TwoStops,
  frame: FreeFrame,
  drawn: Patch,
) {
  var made = setup.planned()
  wide = made.camera(:wide).cover(drawn.on(setup.artwork))
  reframe(edit made, frame, drawn.on(setup.artwork))
  expect track.frames(made, :wide)[frame] == wide
  if setup.keeps_subject(frame) and wide.contains(setup.subject.on(setup.artwork)) {
    expect made.timeline.shot_at(frame) == Shot { framing: wide, subject: gull }
  } else {
    expect made.timeline.shot_at(frame) == Shot { framing: wide }
  }
}
