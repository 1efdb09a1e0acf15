// Plans that are drawn from a seed. Generated numbers lean toward the ends of their ranges, where
// most frames are either the smallest or the largest, so these spread their sizes evenly by ratio.
import random
import ./rules/geometry { Artwork, Point, Rect }
import ./rules/move { Pace, PullBack }
import ./rules/plan { Plan }
import ./rules/rate { Rate }
import ./rules/shot { Shot }
import ./rules/softness { Quality, Resolution }
import ./rules/timeline { Keyframe, Timeline }

pub const move_frames = 40

// Any artwork and settings, with two subjects. Keyframe `i` is at the frame `i * move_frames`.
pub fn drawn_plan(seed: u64, stops: Int) -> Plan {
  var dice = random.new(seed)
  width = by_ratio(edit dice, 100, if dice.below(3) == 0 { 1_000_000 } else { 30_000 })
  artwork = Artwork {
    width,
    height: by_ratio(edit dice, width / 6, width * 6).clamp(100, 1_000_000),
  }

  var made = Plan.blank(artwork)
  made.quality = Quality {
    resolution: Resolution.all[dice.below(Resolution.all.size)],
    tolerance: 100 + dice.below(2) * dice.below(301),
  }

  for id in 1..=2 {
    across = by_ratio(edit dice, artwork.width * 10, artwork.width * 1000)
    down = by_ratio(edit dice, artwork.height * 10, artwork.height * 1000)
    made.set_subject(id, "Subject {id}", Rect.around(point_on(edit dice, artwork), across, down))
  }

  keyframes = List.filled_by(stops, i => Keyframe {
    arrives: i * move_frames,
    leaves: i * move_frames,
    shot: shot_in(edit dice, made),
  })

  chosen = Rate.all[dice.below(Rate.all.size)]
  line = Timeline.of(chosen, (stops - 1) * move_frames + 1, keyframes)
  made.timeline = line else panic("they're in order")
  made.tall_captions = dice.below(2) * dice.below(41)
  made
}

fn shot_in(edit dice: random.Rng, made: Plan) -> Shot {
  wide = made.camera(:wide)
  largest = wide.largest_width() / 16
  least = if dice.below(4) == 0 { 1000 } else { largest / 12 }
  Shot {
    framing: wide.fit(
      point_on(edit dice, made.artwork),
      by_ratio(edit dice, least, largest * 5 / 4),
    ),
    subject: if dice.below(2) == 0 { 1 + dice.below(2) } else { none },
    tall_shift: dice.below(201) - 100,
    tall_height: 100 + dice.below(2) * dice.below(218),
    pace: Pace.all[dice.below(Pace.all.size)],
    pull_back: PullBack.all[dice.below(PullBack.all.size)],
  }
}

fn point_on(edit dice: random.Rng, artwork: Artwork) -> Point {
  Point { x: dice.below(artwork.width * 1000), y: dice.below(artwork.height * 1000) }
}

fn by_ratio(edit dice: random.Rng, low: Int, high: Int) -> Int {
  (F64(low) * (F64(high) / F64(low)).pow(dice.float())).round().to_int_clamped()
}
