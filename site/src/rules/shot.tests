import ../helpers { rect }
import ./geometry { Artwork }

const tall = Camera { artwork: Artwork { width: 12_000, height: 6000 }, version: :tall }
const plain = Shot { framing: rect(1000, 2000, 2560, 1440) }

test "the tall frame is the middle of the wide one, at the same height" {
  expect plain.frame(tall, none) == rect(1875, 2000, 810, 1440)
}

test "it centers on a held subject, and grows if that's too broad" {
  expect plain.frame(tall, rect(1100, 2100, 200, 200)) == rect(795, 2000, 810, 1440)
  expect plain.frame(tall, rect(1100, 2100, 1800, 200)) == rect(1010, 960, 1980, 3520)
}

test "it can be shifted and given more height, but not off its subject" {
  adjusted = Shot { ..plain, tall_shift: 50, tall_height: 200 }
  expect adjusted.frame(tall, none) == rect(2110, 1280, 1620, 2880)
  expect adjusted.frame(tall, rect(1100, 2100, 1000, 200)) == rect(1100, 1280, 1620, 2880)
}
