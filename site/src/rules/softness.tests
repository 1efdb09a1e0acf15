import ../helpers { rect }

fn with_widths(widths: [Int]) -> List<Rect> { widths.map(width => rect(0, 0, width, 1)) }

test "soft frames are gathered into stretches" {
  frames = with_widths([1919, 1920, 1900, 960, 960, 1500, 4000, 100])
  expect Quality {}.soft_stretches(:wide, frames) == [
    Stretch { first: 0, last: 0, worst: 0 },
    Stretch { first: 2, last: 5, worst: 3 },
    Stretch { first: 7, last: 7, worst: 7 },
  ]
}

test "what's soft depends on the version, the resolution and the tolerance" {
  frame = rect(0, 0, 1280, 1)
  expect Quality {}.is_soft(:wide, frame) and not Quality {}.is_soft(:tall, frame)
  expect Quality { resolution: :ultra_hd }.is_soft(:tall, frame)
  expect not Quality { tolerance: 150 }.is_soft(:wide, frame)
  expect Quality { tolerance: 149 }.is_soft(:wide, frame)
}

test "enlargement is rounded up" {
  frames = with_widths([3840, 1920, 1919])
  expect frames.map(frame => Resolution.full_hd.enlargement(:wide, frame)) == [50, 100, 101]
}
