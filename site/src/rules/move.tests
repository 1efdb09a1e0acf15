import ../drawn { drawn_plan }
import ../helpers { Patch, panorama, point, rect }
import ./camera { Version }
import ./geometry { Artwork }

const wide = Camera { artwork: Artwork { width: 16_000, height: 9000 }, version: :wide }
const west = rect(4200, 4050, 1600, 900)
const east = rect(10_200, 4050, 1600, 900)

fn width_at(move: Move, time: F64) -> F64 { (F64(move.at(time).1) * 0.016).round() }

test "a steady zoom halves the frame in equal times" {
  move = Move(wide, rect(0, 0, 16_000, 9000), rect(1000, 1000, 2000, 1125), :steady, :full)
  expect [0.0, 1.0, 2.0, 3.0].map(n => width_at(move, n / 3.0))
    == [16_000.0, 8000.0, 4000.0, 2000.0]
}

test "an eased move starts slowly, and is halfway at half time" {
  move = Move(wide, west, east, :eased, :off)
  expect move.at(0.1).0 == point(5168, 4500)
  expect move.at(0.5).0 == point(8000, 4500)
}

test "a long journey pulls back until the frame reaches both ends" {
  widths = PullBack.all.map(pull_back => width_at(Move(wide, west, east, :eased, pull_back), 0.5))
  expect widths == [6000.0, 3800.0, 1600.0]
}

test "a short move doesn't pull back" {
  expect width_at(Move(wide, west, rect(5700, 4800, 1600, 900), :eased, :full), 0.5) == 1600.0
}

test "a move to the same place stays still" {
  expect Move(wide, west, west, :eased, :full).at(0.3) == (west.center(), 100_000)
}

test "a pan between two of the largest frames reaches both edges all the way" {
  lens = Camera { artwork: Artwork { ..panorama, height: each(5000..5009) }, version: :wide }
  from = lens.overview()
  move = Move(lens, from, Rect { ..from, x: 0 }, :eased, :full)
  for step in 0..=20 {
    (center, scale) = move.at(F64(step) / 20.0)
    expect lens.fit(center, scale).height == lens.artwork.height * 1000
  }
}

// It's centered on the patch's corner, and is sized as a share of the largest frame. Merely
// covering the patch would nearly always give the largest, on artwork that's long and thin.
fn frame_from(patch: Patch, camera: Camera) -> Rect {
  area = patch.scaled_to(camera.artwork, 255)
  largest = camera.version.scale_to_cover(camera.overview())
  camera.fit(Point { x: area.x, y: area.y }, largest * patch.width / 255)
}

test "a move joins its ends, and never needs an edge to stop it" (
  artwork: Artwork,
  version: Version,
  start: Patch,
  end: Patch,
  pace: Pace,
  pull_back: PullBack,
) {
  expect_smooth(Camera { artwork, version }, start, end, pace, pull_back)
}

test "no edge stops a move that pulls back to a largest frame whose scale has a fraction" {
  lens = Camera { artwork: Artwork { width: 26_885, height: 119 }, version: :tall }
  corner: Patch = Patch { x: 0, y: 0, width: 0, height: 0 }
  expect_smooth(lens, corner, Patch { ..corner, x: 1 }, :steady, :half)
}

fn expect_smooth(lens: Camera, start: Patch, end: Patch, pace: Pace, pull_back: PullBack) {
  version = lens.version
  (from, to) = (frame_from(start, lens), frame_from(end, lens))
  move = Move(lens, from, to, pace, pull_back)
  for step in 0..=20 {
    (center, scale) = move.at(F64(step) / 20.0)
    frame = lens.fit(center, scale)
    if step == 0 { expect frame == from }
    if step == 20 { expect frame == to }

    // Rounding the center and the scale can put an edge out by five thousandths of a pixel.
    expect (frame.center().x - center.x).abs() <= 5 and (frame.center().y - center.y).abs() <= 5
    if scale == version.scale_to_cover(lens.overview()) {
      expect frame.width == lens.overview().width
    } else {
      expect frame.width == scale * version.across
    }
  }
}

test "a steady journey that pulls back feels as fast all the way" {
  move = Move(wide, west, rect(12_000, 1000, 800, 450), :steady, :full)
  speeds = List.filled_by(100, step => {
    (a, a_scale) = move.at(F64(step) / 100.0)
    (b, b_scale) = move.at(F64(step + 1) / 100.0)
    widths_panned = F64(b.x - a.x).hypot(F64(b.y - a.y)) / F64((a_scale + b_scale) * 8)
    (2.0 * widths_panned).hypot((F64(b_scale) / F64(a_scale)).ln())
  })

  expect speeds.all(speed => (speed / speeds[0]).is_near(1.0, 0.002))
}

test "a route is never tighter than both of its ends, so the limit never has to stop it" (
  seed: u64,
  version: Version,
) {
  made = drawn_plan(seed, 2)
  (start, end) = (made.timeline.keyframes[0].shot, made.timeline.keyframes[1].shot)
  (from, to) = (made.frame_of(start, version), made.frame_of(end, version))
  move = Move(made.camera(version), from, to, end.pace, end.pull_back)

  // The first and the last are one frame from the ends of the longest move.
  for frame in [1, 100, 3000, 9000, 15_000, 17_900, 17_998] {
    time = F64(frame) / 17_999.0
    expect move.on_route(time).1 * version.across >= min(from.width, to.width)
    expect move.at(time) == move.on_route(time)
  }
}
