import ../drawn { drawn_plan, move_frames }
import ../helpers { rect }
import ./camera { Version }
import ./exports { Row }
import ./track

test "a speed goes by whichever edge travels furthest, and by the average longer side" {
  from = rect(1000, 1000, 1600, 900)
  expect between(from, from, :fps_30) == 0
  expect between(from, rect(984, 1000, 1600, 900), :fps_30) == 30
  expect between(from, rect(1016, 1032, 1600, 900), :fps_30) == 60
  expect between(from, rect(1000, 1000, 2400, 1350), :fps_30) == 1200
  expect between(rect(0, 0, 1350, 2400), rect(0, 0, 900, 1600), :fps_30) == 1200
  expect between(from, rect(1000, 1000, 2400, 1350), :fps_29_97) == 1199
}

test "a speed of exactly a half rounds up" {
  from = rect(0, 0, 1600, 900)
  expect between(from, from.shifted(4000, 0), :fps_30) == 8
  expect between(from, from.shifted(3999, 0), :fps_30) == 7
}

// The definition of a move's speed, in floating point, on two rows of an export.
fn plain_speed(from: Row, to: Row, rate: Rate) -> F64 {
  travels = [
    from.x - to.x,
    from.y - to.y,
    (from.x + from.width) - (to.x + to.width),
    (from.y + from.height) - (to.y + to.height),
  ].map(it => it.units.abs())

  side = F64(max(from.width.units, from.height.units) + max(to.width.units, to.height.units)) / 2.0
  F64(travels.max() else panic("there are four")) / side * 100.0 * rate.per_second
}

test "any move's speeds are those of its exported rows" (seed: u64) {
  made = drawn_plan(seed, 3)
  found = of_moves(made.timeline, track.frames(made, :wide), track.frames(made, :tall))
  expect found.size == 2
  for version in Version.all {
    rows = exports.rows(made, version)
    for index, measured in found {
      speeds = measured else panic("it isn't a cut")
      var top = 0.0
      for at in index * move_frames..(index + 1) * move_frames {
        top = max(top, plain_speed(rows[at], rows[at + 1], made.timeline.rate))
      }

      expect F64(if version == :wide { speeds.wide } else { speeds.tall }).is_near(top, 0.500_001)
    }
  }
}

test "a move is too fast only over the limit, and is named by its faster version" {
  moves: List<Speeds?> = [
    Speeds { wide: 120, tall: 120 },
    Speeds { wide: 121, tall: 121 },
    none,
    Speeds { wide: 0, tall: 130 },
    Speeds { wide: 152, tall: 122 },
  ]

  expect too_fast(moves, 120) == [
    FastMove { index: 1, version: :wide, speed: 121 },
    FastMove { index: 3, version: :tall, speed: 130 },
    FastMove { index: 4, version: :wide, speed: 152 },
  ]
  expect too_fast([], 10) == []
}
