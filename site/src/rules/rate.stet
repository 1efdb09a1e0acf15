import json { Json }

// The exact rate is `count` frames in `period` seconds.
pub table Rate | label: Str | per_second: F64   | count: Int | period: Int {
  fps_23_976   | "23.976"   | 24_000.0 / 1001.0 | 24_000     | 1001
  fps_24       | "24"       | 24.0              | 24         | 1
  fps_25       | "25"       | 25.0              | 25         | 1
  fps_29_97    | "29.97"    | 30_000.0 / 1001.0 | 30_000     | 1001
  fps_30       | "30"       | 30.0              | 30         | 1
  fps_50       | "50"       | 50.0              | 50         | 1
  fps_60       | "60"       | 60.0              | 60         | 1
}

pub Rate is Json

pub fn Rate.seconds(self, frames: Int) -> F64 { F64(frames) / @per_second }

// The nearest whole number of frames. The limits leave room to add to whatever was typed.
pub fn Rate.frames(self, seconds: F64) -> Int {
  (seconds * @per_second).round().to_int_clamped(low: -1_000_000_000, high: 1_000_000_000)
}

pub fn Rate.time_text(self, frames: Int) -> Text { "{@seconds(frames).to_fixed(2)} s" }

// The seconds to mark along a video, which are at most twelve round numbers.
pub fn Rate.ruler_seconds(self, frame_count: Int) -> List<Int> {
  length = @seconds(frame_count).round().to_int_clamped(low: 1)
  step = [1, 2, 5, 10, 15, 30].first_where(it => it * 12 >= length) else 60
  List.filled_by(length.ceil_div(step), mark => mark * step)
}

expect Rate.all.all(it => it.per_second == F64(it.count) / F64(it.period))
expect Rate.fps_30.ruler_seconds(900) == [0, 5, 10, 15, 20, 25]
expect Rate.fps_29_97.frames(100.0) == 2997
expect Rate.fps_25.time_text(38) == "1.52 s"
