// The way from one framing to the next.
//
// The route is a Bézier curve through position and scale. Its four control frames are all inside
// the artwork and each point of it is a blend of them, so it bends away from an edge where a
// clamped path would bump into it. The camera travels it at a speed that's measured against the
// frame's own size, which is what the eye does: 1× to 2× takes as long as 2× to 4×.
import json { Json }
import ./camera { Camera }
import ./geometry { Point, Rect }

pub table Pace | label: Str {
  eased        | "Ease in and out"
  steady       | "Steady"
}

// At a share of 1, a long journey between frames of one size widens until it spans their centers.
pub table PullBack | label: Str   | share: F64 {
  full             | "Fully"      | 1.0
  half             | "Halfway"    | 0.5
  off              | "Not at all" | 0.0
}

pub Pace is Json
pub PullBack is Json

const legs = 200

// Panning by a frame's longer side feels as far as zooming by e² times. That's the balance that
// people preferred in van Wijk and Nuij's "Smooth and efficient zooming and panning" (2003).
const pan_weight = 2.0 / 16.0

// A frame's center and scale.
data Pose { x: F64, y: F64, scale: F64 }

// `felt` is how far it feels from the start of the move.
data Waypoint { pose: Pose, felt: F64 }

// `tightest` is the scale of its tighter end.
pub type Move { camera: Camera, waypoints: List<Waypoint>, pace: Pace, pub readonly tightest: Int }

pub fn Move.new(camera: Camera, from: Rect, to: Rect, pace: Pace, pull_back: PullBack) -> Move {
  claim result.tightest * camera.version.across >= min(from.width, to.width)

  controls = control_poses(camera, pose_of(camera, from), pose_of(camera, to), pull_back)
  var last = Waypoint { pose: controls[0], felt: 0.0 }
  var waypoints: List<Waypoint> = [last]
  for leg in 1..=legs {
    pose = on_curve(controls, F64(leg) / F64(legs))
    last = Waypoint { pose, felt: last.felt + felt_distance(last.pose, pose) }
    waypoints.push(last)
  }

  tightest = min(from.width, to.width).ceil_div(camera.version.across)
  Move { camera, waypoints, pace, tightest }
}

// The frame's center and scale once this share of the move's time has passed.
pub fn Move.at(self, time: F64) -> (Point, Int) {
  claim result.1 >= @tightest

  // Widen relies on this limit. The route keeps to it anyway, but only a test can show that.
  (center, scale) = @on_route(time)
  (center, max(scale, @tightest))
}

fn Move.on_route(self, time: F64) -> (Point, Int) {
  progress = match @pace {
    :eased => time * time * (3.0 - 2.0 * time)
    :steady => time
  }

  felt = progress * @waypoints[legs].felt
  next = @waypoints.partition_point(waypoint => waypoint.felt < felt).clamp(1, legs)
  (before, after) = (@waypoints[next - 1], @waypoints[next])
  length = after.felt - before.felt
  share = if length > 0.0 { (felt - before.felt) / length } else { 0.0 }
  evenly_between(before.pose, after.pose, share).rounded(@camera)
}

// A move is a long journey if neither end's frame would reach from the one center to the other. The
// inner controls are then pulled back, and otherwise they lie on the straight line.
fn control_poses(camera: Camera, from: Pose, to: Pose, pull_back: PullBack) -> [Pose; 4] {
  reach = max(
    (to.x - from.x).abs() / F64(camera.version.across),
    (to.y - from.y).abs() / F64(camera.version.down),
  )

  // The curve gets only three quarters of the way to its inner controls.
  lift = max(0.0, reach - max(from.scale, to.scale)) * pull_back.share / 0.75
  leaving = pulled_back(camera, blend(from, to, 0.1), lift)
  arriving = pulled_back(camera, blend(from, to, 0.9), lift)
  [from, leaving, arriving, to]
}

fn pulled_back(camera: Camera, pose: Pose, lift: F64) -> Pose {
  (center, scale) = Pose { ..pose, scale: pose.scale + lift }.rounded(camera)
  pose_of(camera, camera.fit(center, scale))
}

fn on_curve(controls: [Pose; 4], share: F64) -> Pose {
  [a, b, c, d] = controls
  middle = blend(b, c, share)
  blend(blend(blend(a, b, share), middle, share), blend(middle, blend(c, d, share), share), share)
}

fn felt_distance(from: Pose, to: Pose) -> F64 {
  pan = (to.x - from.x).hypot(to.y - from.y) * pan_weight
  growth = to.scale - from.scale
  mean_scale = if is_zoom(from, to) { growth / (to.scale / from.scale).ln() } else { from.scale }
  pan.hypot(growth) / mean_scale
}

// Along a straight line, the speed feels even if the scale changes by a constant ratio.
fn evenly_between(from: Pose, to: Pose, share: F64) -> Pose {
  if not is_zoom(from, to) { return blend(from, to, share) }
  ratio = to.scale / from.scale
  blend(from, to, (ratio.pow(share) - 1.0) / (ratio - 1.0))
}

// The formulas for a zoom divide by nearly zero if the scale hardly changes.
fn is_zoom(from: Pose, to: Pose) -> Bool { (to.scale / from.scale - 1.0).abs() > 1e-6 }

fn blend(from: Pose, to: Pose, share: F64) -> Pose {
  Pose {
    x: from.x + (to.x - from.x) * share,
    y: from.y + (to.y - from.y) * share,
    scale: from.scale + (to.scale - from.scale) * share,
  }
}

fn pose_of(camera: Camera, frame: Rect) -> Pose {
  center = frame.center()
  Pose { x: F64(center.x), y: F64(center.y), scale: F64(frame.width) / F64(camera.version.across) }
}

fn Pose.rounded(self, camera: Camera) -> (Point, Int) {
  center = Point { x: @x.round().to_int_clamped(), y: @y.round().to_int_clamped() }

  // The largest frame's scale may have a fraction, without which it wouldn't reach the edges.
  is_largest = (@scale * F64(camera.version.across)).round() >= F64(camera.largest_width())
  scale = if is_largest { @scale.ceil() } else { @scale.round() }
  (center, scale.to_int_clamped())
}
