// How fast the picture goes by, as a percentage of the frame's longer side in a second.
import ./camera { Version }
import ./geometry { Rect }
import ./rate { Rate }
import ./timeline { Timeline }

// The greatest speed that's accepted without a warning.
pub type SpeedLimit = Int where 10 <= it <= 1000, "must be from 10 to 1000"

// A move's speed in each version.
pub data Speeds { wide: Int, tall: Int }

// A move that's too fast, with its faster version and that one's speed.
pub data FastMove { key index: Int, version: Version, speed: Int }

// The speed from one frame to the next.
pub fn between(from: Rect, to: Rect, rate: Rate) -> Int {
  spec edges = [
    from.x - to.x,
    from.y - to.y,
    from.right() - to.right(),
    from.bottom() - to.bottom(),
  ]
  spec both_sides = max(from.width, from.height) + max(to.width, to.height)

  // It's that of the edge which travels furthest, to the nearest whole number. A half rounds up.
  claim if both_sides > 0 {
    (every edge in edges { rounds_below(edge.abs(), both_sides, rate, result + 1) })
      and any edge in edges { not rounds_below(edge.abs(), both_sides, rate, result) }
  }

  across = max((to.x - from.x).abs(), (to.right() - from.right()).abs())
  down = max((to.y - from.y).abs(), (to.bottom() - from.bottom()).abs())
  divisor = (max(from.width, from.height) + max(to.width, to.height)) * rate.period
  (max(across, down) * 200 * rate.count + divisor / 2) / divisor
}

// Whether travel / (both_sides / 2) * 100 * rate < speed - 1/2, with the fractions multiplied out.
spec fn rounds_below(travel: Int, both_sides: Int, rate: Rate, speed: Int) -> Bool {
  travel * 400 * rate.count < (2 * speed - 1) * both_sides * rate.period
}

// The speed at one step of a move that runs from the frame `first`.
pub fn at_step(frames: [Rect], first: Int, step: Int, rate: Rate) -> Int {
  between(frames[first + step], frames[first + step + 1], rate)
}

// The greatest speed between any two consecutive frames from `first` through `last`.
fn top_speed(frames: [Rect], first: Int, last: Int, rate: Rate) -> Int {
  require 0 <= first < last < frames.size
  claim is_top_speed(result, frames, first, last, rate)

  var top = at_step(frames, first, 0, rate)
  for step in 1..last - first { top = max(top, at_step(frames, first, step, rate)) }

  top
}

spec fn is_top_speed(speed: Int, frames: [Rect], first: Int, last: Int, rate: Rate) -> Bool {
  require 0 <= first and last < frames.size

  (every step in 0..last - first { at_step(frames, first, step, rate) returns _ })
    and (every step in 0..last - first { at_step(frames, first, step, rate) <= speed })
    and any step in 0..last - first { at_step(frames, first, step, rate) == speed }
}

// Each move's speeds, measured on both versions' frames. A cut has none.
pub fn of_moves(line: Timeline, wide: [Rect], tall: [Rect]) -> List<Speeds?> {
  require wide.size == line.frame_count and tall.size == line.frame_count
  claim result.size == line.keyframes.size - 1
  claim every index, measured in result { is_measure_of(measured, line, wide, tall, index) }

  List.filled_by(line.move_count(), index => of_move(line, wide, tall, index))
}

fn of_move(line: Timeline, wide: [Rect], tall: [Rect], index: Int) -> Speeds? {
  proved require wide.size == line.frame_count and tall.size == line.frame_count
  proved require 0 <= index < line.keyframes.size - 1
  claim is_measure_of(result, line, wide, tall, index)

  if line.is_cut(index) { return none }
  (first, last) = line.move_ends(index)
  Speeds {
    wide: top_speed(wide, first, last, line.rate),
    tall: top_speed(tall, first, last, line.rate),
  }
}

spec fn is_measure_of(
  measured: Speeds?,
  line: Timeline,
  wide: [Rect],
  tall: [Rect],
  index: Int,
) -> Bool {
  require wide.size == line.frame_count and tall.size == line.frame_count
  require 0 <= index < line.keyframes.size - 1

  (first, last) = (line.keyframes[index].leaves, line.keyframes[index + 1].arrives)
  speeds = measured else return last - first == 1
  last - first > 1
    and is_top_speed(speeds.wide, wide, first, last, line.rate)
    and is_top_speed(speeds.tall, tall, first, last, line.rate)
}

pub fn too_fast(moves: [Speeds?], limit: SpeedLimit) -> List<FastMove> {
  // Every move with either speed over the limit is listed.
  claim every index, measured in moves {
    if measured is some(speeds) and (speeds.wide > limit or speeds.tall > limit) {
      any fast in result { fast.index == index }
    }
  }

  // No other is, and each gives its faster version, which is wide in a tie.
  claim every fast in result {
    0 <= fast.index < moves.size
      and moves[fast.index] is some(speeds)
      and fast.speed == max(speeds.wide, speeds.tall)
      and fast.speed > limit
      and (fast.version == :wide) == (speeds.wide >= speeds.tall)
  }

  // Each is listed once, in time order.
  claim every i in 1..result.size { result[i - 1].index < result[i].index }

  var found = List<FastMove>()
  for index, measured in moves {
    speeds = measured else continue
    speed = max(speeds.wide, speeds.tall)
    version = if speeds.tall > speeds.wide { Version.tall } else { Version.wide }
    if speed > limit { found.push(FastMove { index, version, speed }) }
  }

  found
}

// The move isn't a cut, and two of its consecutive frames are further apart than the limit allows.
pub spec fn is_too_fast(line: Timeline, frames: [Rect], index: Int, limit: Int) -> Bool {
  require 0 <= index < line.keyframes.size - 1

  (first, last) = (line.keyframes[index].leaves, line.keyframes[index + 1].arrives)
  last - first > 1 and any step in 0..last - first {
    at_step(frames, first, step, line.rate) returns _
      and at_step(frames, first, step, line.rate) > limit
  }
}

pub proof fn just_the_fast_moves_are_warned_of(
  line: Timeline,
  wide: [Rect],
  tall: [Rect],
  limit: SpeedLimit,
  index: Int,
) {
  require wide.size == line.frame_count and tall.size == line.frame_count
  require 0 <= index < line.keyframes.size - 1
  require of_moves(line, wide, tall) returns _
  claim (any fast in too_fast(of_moves(line, wide, tall), limit) { fast.index == index })
    == (is_too_fast(line, wide, index, limit) or is_too_fast(line, tall, index, limit))
}
