import ../helpers { point, rect }

const bounds = rect(0, 0, 2000, 1000)
const box = rect(400, 400, 320, 180)

test "a press takes a corner, the whole rectangle, or starts a new one" {
  expect Grip.at(point(725, 395), box, 10_000) == :stretch(point(400, 580), point(720, 400))
  expect Grip.at(point(500, 500), box, 10_000) == :whole(box)
  expect Grip.at(point(100, 500), box, 10_000) == :stretch(point(100, 500), point(100, 500))
  expect Grip.at(box.center(), box, 900_000) == :whole(box)
}

test "a corner can pass its anchor, and stops at the edge" {
  corner = Grip.at(point(720, 580), box, 10_000)
  expect corner.pulled(-5_000_000, -280_000, bounds) == rect(0, 300, 400, 100)
  expect corner.pulled_wide(-5_000_000, -280_000, bounds) == rect(0, 175, 400, 225)
}

test "a frame that's begun anywhere is the one that's begun at the nearest point of the artwork" (
  from: (i8, i8),
  to: (u8, u8),
) {
  (start, end) = (point(Int(from.0) * 30, Int(from.1) * 15), point(Int(to.0) * 7, Int(to.1) * 3))
  [drawn, from_edge] = [start, bounds.nearest(start)].map(it => {
    Grip.at(it, none, 0).pulled_wide(end.x - it.x, end.y - it.y, bounds)
  }) else panic("there are two")

  expect drawn == from_edge
}
