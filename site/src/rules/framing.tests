import ../helpers { gull, plan_of, rect }
import ./softness { Quality }
import ./track

test "widening every soft stretch leaves none" (
  sizes: [u8; 3],
  quality: Quality,
  version: Version,
) {
  var made = plan_of(sizes.map(size => Shot {
    framing: rect(Int(size) * 50, 500, Int(size) * 16 + 1, 1),
    subject: if size % 2 == 0 { gull } else { none },
  }))

  made.quality = quality
  for stretch in quality.soft_stretches(version, track.frames(made, version)) {
    sharpen(edit made, version, stretch)
  }

  expect quality.soft_stretches(version, track.frames(made, version)).is_empty()
}
