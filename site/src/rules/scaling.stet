// How far the artwork is scaled to show a frame, and why a center and that scale are enough.
import ./camera { Camera, Version }
import ./geometry { Point, Rect, in_pixels }
import ./softness { Resolution }

pub fn percent_for(frame: Rect, size: Resolution, version: Version) -> F64 {
  percent_to_fill(size.width(version), frame.width)
}

fn percent_to_fill(side: Int, length: Int) -> F64 {
  // It's right to four decimal places.
  claim if 720 <= side <= 3840 and 9000 <= length <= 1_000_000_000 {
    (result - F64(side) * 100_000.0 / F64(length)).abs() <= 0.000_050_1
  }

  (F64(side) / in_pixels(length) * 100.0).round_to(4)
}

// Scale the artwork, and put `center` in the middle of the video. Then each of the frame's edges is
// less than half of the video's pixel from the video's own edge.
pub spec fn fills_video(
  frame: Rect,
  center: Point,
  percent: F64,
  size: Resolution,
  version: Version,
) -> Bool {
  reaches_edge(center.x - frame.x, percent, size.width(version))
    and reaches_edge(frame.x + frame.width - center.x, percent, size.width(version))
    and reaches_edge(center.y - frame.y, percent, size.height(version))
    and reaches_edge(frame.y + frame.height - center.y, percent, size.height(version))
}

spec fn reaches_edge(from_center: Int, percent: F64, side: Int) -> Bool {
  0 <= from_center <= 1_000_000_000
    and (in_video(from_center, percent) - F64(side) / 2.0).abs() < 0.5
}

// How many of the video's pixels a length on the artwork fills.
spec fn in_video(length: Int, percent: F64) -> F64 { percent * F64(length) / 100_000.0 }

pub proof fn every_frame_fills_the_video(camera: Camera, frame: Rect, size: Resolution) {
  spec version = camera.version

  require camera.allows(frame) and frame.width >= 1000 * version.across

  spec percent = percent_for(frame, size, version)
  claim fills_video(frame, frame.center(), percent, size, version)

  spec (width, height) = (frame.width, frame.height)
  width_fills(width, percent, size, version)
  if version == :wide {
    wide_height_fills(width, height, percent, size.scale)
  } else {
    tall_height_fills(width, height, percent, size.scale)
  }

  half_reaches_edge(width, width / 2, percent, size.width(version))
  half_reaches_edge(height, height / 2, percent, size.height(version))
}

proof fn width_fills(width: Int, percent: F64, size: Resolution, version: Version) {
  require 1000 * version.across <= width <= 1_000_000_000
  require (percent - F64(size.width(version)) * 100_000.0 / F64(width)).abs() <= 0.000_050_1
  claim 0.0 <= percent <= 24_001.0 and (width < 56_000 or percent <= 7000.0)
  claim (in_video(width, percent) - F64(size.width(version))).abs() <= F64(width) * 5.1e-10

  cases version, size
}

// Only the largest frame can miss the exact shape, and that one is never enlarged past 7000%.
proof fn wide_height_fills(width: Int, height: Int, percent: F64, scale: Int) {
  spec excess = width * 9 - height * 16

  require 9000 <= width <= 1_000_000_000 and 9000 <= height <= 1_000_000_000
  require 80 <= scale <= 240 and 0.0 <= percent <= 24_001.0
  require excess == 0 or (-16 < excess < 16 and percent <= 7000.0)
  require (in_video(width, percent) - F64(scale * 16)).abs() <= F64(width) * 5.1e-10

  claim (in_video(height, percent) - F64(scale * 9)).abs() <= 0.7

  cases excess == 0
}

proof fn tall_height_fills(width: Int, height: Int, percent: F64, scale: Int) {
  spec excess = width * 16 - height * 9

  require 9000 <= width <= 1_000_000_000 and 9000 <= height <= 1_000_000_000
  require 80 <= scale <= 240 and 0.0 <= percent <= 24_001.0
  require excess == 0 or (-16 < excess < 16 and percent <= 7000.0)
  require (in_video(width, percent) - F64(scale * 9)).abs() <= F64(width) * 5.1e-10

  claim (in_video(height, percent) - F64(scale * 16)).abs() <= 0.7

  cases excess == 0
}

proof fn half_reaches_edge(length: Int, half: Int, percent: F64, side: Int) {
  require 720 <= side <= 3840 and 9000 <= length <= 1_000_000_000 and 0.0 <= percent <= 24_001.0
  require -1 <= 2 * half - length <= 1
  require (in_video(length, percent) - F64(side)).abs() <= 0.7
  claim reaches_edge(half, percent, side)
}
