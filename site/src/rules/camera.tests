import ../helpers { panorama, rect, upright }

const wide = Camera { artwork: Artwork { width: 8000, height: 4800 }, version: :wide }
const tall = Camera { ..wide, version: :tall }

test "a frame that's allowed is left as it is" {
  frame = rect(100, 200, 1600, 900)
  expect wide.cover(frame) == frame
  expect wide.cover(frame, subject: rect(100, 200, 50, 900)) == frame
}

test "a frame over the edge slides back, and one that's too large shrinks" {
  expect wide.cover(rect(-300, 4500, 1600, 900)) == rect(0, 3900, 1600, 900)
  expect wide.overview() == rect(0, 150, 8000, 4500)
  expect tall.overview() == rect(2650, 0, 2700, 4800)
}

test "a frame moves and grows no more than its subject needs" {
  frame = rect(0, 0, 1600, 900)
  expect wide.cover(frame, subject: rect(3000, 100, 200, 200)) == rect(1600, 0, 1600, 900)
  expect wide.cover(frame, subject: rect(100, 100, 200, 1800)) == rect(0, 100, 3200, 1800)
}

test "a subject is too large from the first pixel that can't fit" {
  expect tall.can_hold(rect(0, 0, 2700, 4800)) and not tall.can_hold(rect(0, 0, 2701, 10))
  expect wide.can_hold(rect(0, 0, 8000, 4500)) and not wide.can_hold(rect(0, 0, 10, 4501))
}

test "a frame shows all that it can of a subject that's too large" {
  shown = tall.cover(rect(0, 0, 90, 160), subject: rect(1000, 2000, 4000, 300))
  expect shown == rect(1000, 0, 2700, 4800)
}

test "the largest frame reaches both edges, and its other side is rounded down" {
  expect Camera { artwork: panorama, version: :wide }.overview()
    == Rect { x: 5_555_556, y: 0, width: 8_888_888, height: 5_000_000 }
  expect Camera { artwork: upright, version: :tall }.overview()
    == Rect { x: 0, y: 2_444_445, width: 4_000_000, height: 7_111_111 }
}
