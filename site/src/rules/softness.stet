// A picture looks soft where a frame has fewer of the artwork's pixels than the video needs.
import json { Json }
import ./camera { Version }
import ./geometry { Rect, per_pixel }

// `scale` is as for a frame, in whole pixels.
pub table Resolution | label: Str | scale: Int {
  hd                 | "720p"     | 80
  full_hd            | "1080p"    | 120
  quad_hd            | "1440p"    | 160
  ultra_hd           | "4K"       | 240
}

pub Resolution is Json

// The most enlargement that's accepted without a warning, as a percentage.
pub type Tolerance = Int where 100 <= it <= 400, "must be from 100 to 400"

pub data Quality is Json { resolution: Resolution = :full_hd, tolerance: Tolerance = 100 }

// A run of soft frames, with both ends included. `worst` is the first of its softest.
pub data Stretch { first: Int, last: Int, worst: Int }

pub fn Resolution.width(self, version: Version) -> Int { @scale * version.across }
pub fn Resolution.height(self, version: Version) -> Int { @scale * version.down }

// As a percentage. It's rounded up, so that a soft frame never reads as being within the tolerance.
pub fn Resolution.enlargement(self, version: Version, frame: Rect) -> Int {
  spec needed = @width(version) * 1000 * 100
  claim if frame.width > 0 { (result - 1) * frame.width < needed <= result * frame.width }

  (@width(version) * per_pixel * 100).ceil_div(frame.width)
}

// The width of the narrowest frame that isn't soft.
pub fn Quality.sharp_width(self, version: Version) -> Int {
  (@resolution.width(version) * per_pixel * 100).ceil_div(@tolerance)
}

// The least scale at which a frame isn't soft.
pub fn Quality.sharp_scale(self, version: Version) -> Int {
  @sharp_width(version).ceil_div(version.across)
}

pub fn Quality.is_soft(self, version: Version, frame: Rect) -> Bool {
  claim result == (frame.width * @tolerance < @resolution.width(version) * 1000 * 100)

  frame.width < @sharp_width(version)
}

pub fn Quality.soft_stretches(self, version: Version, frames: [Rect]) -> List<Stretch> {
  // Every soft frame is warned of, and no sharp one is.
  claim every at in 0..frames.size { @is_soft(version, frames[at]) == covers(result, at) }

  // Each stretch is one whole run, and leads to its softest frame.
  claim are_whole_runs(result, frames)

  var found = List<Stretch>()
  for at, frame in frames {
    if @is_soft(version, frame) { add_frame(edit found, frames, at) }
  }

  found
}

spec fn covers(stretches: [Stretch], at: Int) -> Bool {
  any stretch in stretches { stretch.first <= at <= stretch.last }
}

spec fn are_whole_runs(stretches: [Stretch], frames: [Rect]) -> Bool {
  every i, stretch in stretches {
    0 <= stretch.first <= stretch.worst <= stretch.last < frames.size
      and (i == 0 or stretches[i - 1].last + 1 < stretch.first)
      and every at in stretch.first..=stretch.last {
        frames[stretch.worst].width <= frames[at].width
      }
  }
}

// Lengthens the last stretch if the frame follows it, and otherwise begins another.
fn add_frame(edit found: List<Stretch>, frames: [Rect], at: Int) {
  proved require every stretch in found { stretch.first <= stretch.last < at }
  proved require 0 <= at < frames.size and are_whole_runs(found, frames)
  claim are_whole_runs(found, frames)
  claim every stretch in found { stretch.first <= stretch.last <= at }
  claim every other: Int {
    covers(found, other) == (other == at or covers(old found, other))
  }

  if found.last()?.last == at - 1 {
    edit stretch = found[found.size - 1]
    stretch.last = at
    if frames[at].width < frames[stretch.worst].width { stretch.worst = at }
  } else {
    found.push(Stretch { first: at, last: at, worst: at })
  }
}
