import ../drawn { drawn_plan }
import ../helpers { gull, plan_of, rect }
import ./geometry { Artwork }
import ./softness { Quality, Resolution }
import ./timeline { Timeline }
import ./track

fn soft_in(made: Plan, version: Version) -> List<Stretch> {
  made.quality.soft_stretches(version, track.frames(made, version))
}

test "widening every soft stretch leaves none" (
  sizes: [u8; 3],
  quality: Quality,
  version: Version,
) {
  var made = plan_of(sizes.map(size => Shot {
    framing: rect(Int(size) * 50, 500, Int(size) * 16 + 1, 1),
    subject: if size % 2 == 0 { gull } else { none },
  }))

  made.quality = quality
  for stretch in soft_in(made, version) { widen(edit made, version, stretch) }
  expect soft_in(made, version).is_empty()
}

// Presses Widen on one warning after another. There's at most one for each keyframe.
fn widen_all(take made: Plan, version: Version) -> Plan {
  for _ in 0..made.timeline.keyframes.size {
    if soft_in(made, version).first() is some(stretch) { widen(edit made, version, stretch) }
  }

  made
}

test "wherever Widen is offered, it clears a drawn plan's warnings" (seed: u64, version: Version) {
  made = drawn_plan(seed, 4)
  if can_be_sharp(made, version) { expect soft_in(widen_all(made, version), version) == [] }
}

test "Widen goes no further than it has to, and loses nothing from the wide frame" (
  seed: u64,
  version: Version,
) {
  made = drawn_plan(seed, 4)
  for index, keyframe in widen_all(made, version).timeline.keyframes {
    (before, after) = (made.timeline.keyframes[index].shot, keyframe.shot)
    expect made.frame_of(after, :wide).contains(made.frame_of(before, :wide))
    if made.is_sharp(before, version) {
      expect after == before
    } else {
      // A wide frame grows in steps of 16, and a tall one by its slider's steps of up to 1%.
      needed = made.quality.sharp_width(version)
      spare = if version == :wide { 16 } else { 16 + needed / 100 }
      expect made.frame_of(after, version).width < needed + spare
    }
  }
}

// One frame, as tight as it can be.
fn pinpoint(artwork: Artwork, quality: Quality) -> Plan {
  only = Keyframe { arrives: 0, leaves: 0, shot: Shot { framing: rect(0, 0, 16, 9) } }
  var made = Plan(artwork, Timeline.of(:fps_30, 1, [only]) else panic("it's in order"))
  made.quality = quality
  made
}

test "Widen is offered on just the sizes of artwork where it works" {
  version = each(Version.wide, Version.tall)
  quality = Quality { resolution: Resolution.all[each(0..4)], tolerance: each(100, 133, 400) }
  for side in 100..=4000 {
    for artwork in [Artwork { width: side, height: 9000 }, Artwork { width: 9000, height: side }] {
      made = pinpoint(artwork, quality)
      works = soft_in(widen_all(made, version), version).is_empty()
      expect (artwork, can_be_sharp(made, version)) == (artwork, works)
    }
  }
}
