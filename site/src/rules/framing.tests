import ../drawn { drawn_plan }
import ../helpers { Patch, gull, plan_of, rect }
import ./geometry { Artwork }
import ./sample
import ./shot { TallHeight, TallShift }
import ./softness { Quality, Resolution }
import ./timeline { Timeline }

test "widening every soft stretch leaves none" (
  sizes: [u8; 3],
  quality: Quality,
  version: Version,
) {
  var made = plan_of(sizes.map(size => Shot {
    framing: rect(Int(size) * 50, 500, Int(size) * 16 + 1, 1),
    subject: if size % 2 == 0 { gull } else { none },
  }))

  made.quality = quality
  for stretch in quality.soft_stretches(version, track.frames(made, version)) {
    sharpen(edit made, version, stretch)
  }

  expect quality.soft_stretches(version, track.frames(made, version)).is_empty()
}

fn soft_in(made: Plan, version: Version) -> List<Stretch> {
  made.quality.soft_stretches(version, track.frames(made, version))
}

// Presses Widen on one warning after another. There's at most one for each keyframe.
fn widen_all(take made: Plan, version: Version) -> Plan {
  for _ in 0..made.timeline.keyframes.size {
    if soft_in(made, version).first() is some(stretch) { sharpen(edit made, version, stretch) }
  }

  made
}

test "wherever Widen is offered, it clears a drawn plan's warnings" (seed: u64, version: Version) {
  made = drawn_plan(seed, 4)
  if can_be_sharp(made, version) { expect soft_in(widen_all(made, version), version) == [] }
}

test "Widen goes no further than it has to, and loses nothing from the wide frame" (
  seed: u64,
  version: Version,
) {
  made = drawn_plan(seed, 4)
  for index, keyframe in widen_all(made, version).timeline.keyframes {
    (before, after) = (made.timeline.keyframes[index].shot, keyframe.shot)
    expect made.frame_of(after, :wide).contains(made.frame_of(before, :wide))
    if made.is_sharp(before, version) {
      expect after == before
    } else {
      // A wide frame grows in steps of 16, and a tall one by its slider's steps of up to 1%.
      needed = made.quality.sharp_width(version)
      spare = if version == :wide { 16 } else { 16 + needed / 100 }
      expect made.frame_of(after, version).width < needed + spare
    }
  }
}

// One frame, as tight as it can be.
fn pinpoint(artwork: Artwork, quality: Quality) -> Plan {
  only = Keyframe { arrives: 0, leaves: 0, shot: Shot { framing: rect(0, 0, 16, 9) } }
  var made = Plan(artwork, Timeline.of(:fps_30, 1, [only]) else panic("it's in order"))
  made.quality = quality
  made
}

test "Widen is offered on just the sizes of artwork where it works" {
  version = each(Version.wide, Version.tall)
  quality = Quality { resolution: Resolution.all[each(0..4)], tolerance: each(100, 133, 400) }
  for side in 100..=4000 {
    for artwork in [Artwork { width: side, height: 9000 }, Artwork { width: 9000, height: side }] {
      made = pinpoint(artwork, quality)
      works = soft_in(widen_all(made, version), version).is_empty()
      expect (artwork, can_be_sharp(made, version)) == (artwork, works)
    }
  }
}

test "the lighthouse stays in both versions on either side of a new keyframe" {
  var made = sample.harbor()
  second = holding(made, made.timeline.keyframes[1].shot, 1)
  made.timeline.set_shot_at(120, second)
  reframe(edit made, 120, Rect.around(second.framing.center(), 12_000_000, 0))
  add_keyframe(edit made, 75)
  for version in Version.all {
    expect track.frames(made, version)[..151].all(it => it.contains(rect(1500, 3820, 840, 2560)))
  }
}

test "adding a keyframe where there's one already leaves its settings alone" {
  shot = Shot {
    framing: rect(0, 0, 16_000, 9000),
    subject: gull,
    tall_shift: -90,
    tall_height: 250,
  }

  var made = plan_of([shot])
  add_keyframe(edit made, 10)
  expect made == plan_of([shot])
}

test "of the settings that give the same tall frame, a new keyframe gets the least" {
  shot = Shot {
    framing: rect(0, 0, 16_000, 9000),
    subject: gull,
    tall_shift: -90,
    tall_height: 250,
  }

  var made = plan_of([shot])
  add_keyframe(edit made, 200)
  expect made.timeline.shot_at(200) == Shot { ..shot, tall_shift: 0, tall_height: 107 }
}

data Stop { framing: Patch, is_free: Bool, tall_shift: TallShift, tall_height: TallHeight }

// The camera rests until frame 2, moves until frame 8, and then rests again.
data Journey { artwork: Artwork, subject: Patch, stops: [Stop; 2] }
type FreeFrame = Int where 0 <= it <= 10 and it != 2 and it != 8

fn Journey.planned(self) -> Plan {
  keyframes = List.filled_by(2, i => Keyframe {
    arrives: 2 + i * 6,
    leaves: 2 + i * 6,
    shot: Shot {
      framing: @stops[i].framing.on(@artwork),
      subject: if @stops[i].is_free { none } else { gull },
      tall_shift: @stops[i].tall_shift,
      tall_height: @stops[i].tall_height,
    },
  })

  var made = Plan(@artwork, Timeline.of(:fps_30, 11, keyframes) else panic("they're in order"))
  made.set_subject(gull, "Gull", @subject.on(@artwork))
  made
}

fn Journey.keeps_subject(self, frame: FreeFrame) -> Bool {
  (frame > 8 or not @stops[0].is_free) and (frame < 2 or not @stops[1].is_free)
}

test "no setting of a slider comes nearer to the old tall frame than a new keyframe's" (
  journey: Journey,
  frame: FreeFrame,
) {
  var made = journey.planned()
  before = track.frames(made, :tall)[frame]
  add_keyframe(edit made, frame)
  after = track.frames(made, :tall)[frame]
  if frame < 2 or frame > 8 { expect after == before }

  added = made.timeline.shot_at(frame) else panic("a keyframe was added")
  for tall_height in 100..=317 {
    other = made.frame_of(Shot { ..added, tall_height }, :tall)
    expect (after.height - before.height).abs() <= (other.height - before.height).abs()
  }

  for tall_shift in -100..=100 {
    other = made.frame_of(Shot { ..added, tall_shift }, :tall)
    expect (after.center().x - before.center().x).abs()
      <= (other.center().x - before.center().x).abs()
  }
}

test "a drawn keyframe stays where it's put, and holds a kept subject that's all inside it" (
  journey: Journey,
  frame: FreeFrame,
  drawn: Patch,
) {
  var made = journey.planned()
  wide = made.camera(:wide).cover(drawn.on(journey.artwork))
  reframe(edit made, frame, drawn.on(journey.artwork))
  expect track.frames(made, :wide)[frame] == wide
  if journey.keeps_subject(frame) and wide.contains(journey.subject.on(journey.artwork)) {
    expect made.timeline.shot_at(frame) == Shot { framing: wide, subject: gull }
  } else {
    expect made.timeline.shot_at(frame) == Shot { framing: wide }
  }
}
