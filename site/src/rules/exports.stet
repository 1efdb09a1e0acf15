// The framing values, in the forms that other programs read.
import csv
import fields
import json { Json }
import ./camera { Version }
import ./geometry { Artwork, Point, Rect }
import ./plan { Plan }
import ./rate { Rate }
import ./scaling
import ./softness { Resolution }
import ./track

pub type Pixels = Decimal(3)

// `x` and `y` are the frame's top left corner. To show it, put its center in the middle of the
// video, and scale the artwork to `scale_percent`.
pub data Row {
  frame: Int,
  seconds: F64,
  x: Pixels,
  y: Pixels,
  width: Pixels,
  height: Pixels,
  center_x: Pixels,
  center_y: Pixels,
  scale_percent: F64,
}

pub Row is csv.Csv
pub Row is Json
pub Row is fields.Fields

data Video is Json { width: Int, height: Int, frames: List<Row> }
data BothVideos is Json { artwork: Artwork, frames_per_second: F64, wide: Video, tall: Video }

pub fn rows(plan: Plan, version: Version) -> List<Row> {
  // Each frame has one row, in order, with exactly the rectangle that `track` proves the rules of.
  claim result.size == plan.timeline.frame_count
  claim every at in 0..result.size {
    result[at].frame == at and has_rectangle(result[at], track.frames(plan, version)[at])
  }

  // Its time goes by the video's own rate.
  claim every line in result { is_time_of(line.seconds, line.frame, plan.timeline.rate) }

  // A row's center and scale, which are all that After Effects gets, show just its rectangle.
  claim every at in 0..result.size {
    shows_rectangle(result[at], track.frames(plan, version)[at], plan.quality.resolution, version)
  }

  frames = track.frames(plan, version)
  List.filled_by(frames.size, at => row(plan, version, at, frames[at]))
}

spec fn has_rectangle(row: Row, rect: Rect) -> Bool {
  row.x.units == rect.x
    and row.y.units == rect.y
    and row.width.units == rect.width
    and row.height.units == rect.height
}

// Times are given to the nearest millisecond.
spec fn is_time_of(seconds: F64, frame: Int, rate: Rate) -> Bool {
  (seconds - F64(frame) / rate.per_second).abs() <= 0.000_501
}

spec fn shows_rectangle(row: Row, rect: Rect, size: Resolution, version: Version) -> Bool {
  center = Point { x: row.center_x.units, y: row.center_y.units }
  center == rect.center()
    and row.scale_percent == scaling.percent_for(rect, size, version)
    and scaling.fills_video(rect, center, row.scale_percent, size, version)
}

fn row(plan: Plan, version: Version, frame: Int, rect: Rect) -> Row {
  proved require 0 <= frame < plan.timeline.frame_count
  proved require plan.camera(version).allows(rect) and rect.width >= 1000 * version.across
  claim result.frame == frame and has_rectangle(result, rect)
  claim is_time_of(result.seconds, frame, plan.timeline.rate)
  claim shows_rectangle(result, rect, plan.quality.resolution, version)

  proof scaling.every_frame_fills_the_video(plan.camera(version), rect, plan.quality.resolution)
  Row {
    frame,
    seconds: time_of(frame, plan.timeline.rate),
    x: Pixels.units(rect.x),
    y: Pixels.units(rect.y),
    width: Pixels.units(rect.width),
    height: Pixels.units(rect.height),
    center_x: Pixels.units(rect.center().x),
    center_y: Pixels.units(rect.center().y),
    scale_percent: scaling.percent_for(rect, plan.quality.resolution, version),
  }
}

fn time_of(frame: Int, rate: Rate) -> F64 {
  proved require 0 <= frame < 18_000
  claim is_time_of(result, frame, rate)

  rate.seconds(frame).round_to(3)
}

pub fn as_csv(plan: Plan, version: Version) -> Text {
  var writer = csv.Writer.for_programs(',')
  writer.write_header<Row>()
  for line in rows(plan, version) {
    writer.write_record(line) catch _ { panic("a row holds only numbers") }
  }

  writer.take_text()
}

pub fn as_json(plan: Plan) -> Text {
  json.encode(BothVideos {
    artwork: plan.artwork,
    frames_per_second: plan.timeline.rate.per_second,
    wide: video(plan, :wide),
    tall: video(plan, :tall),
  })
}

fn video(plan: Plan, version: Version) -> Video {
  size = plan.quality.resolution
  Video { width: size.width(version), height: size.height(version), frames: rows(plan, version) }
}

// The text that After Effects itself puts on the clipboard when keyframes are copied.
pub fn for_after_effects(plan: Plan, version: Version) -> Text {
  all = rows(plan, version)
  var lines: List<Text> = [
    "Adobe After Effects 8.0 Keyframe Data",
    "",
    "\tUnits Per Second\t{plan.timeline.rate.label}",
    "\tSource Width\t{plan.artwork.width}",
    "\tSource Height\t{plan.artwork.height}",
    "\tSource Pixel Aspect Ratio\t1",
    "\tComp Pixel Aspect Ratio\t1",
  ]

  lines.append(["", "Transform\tAnchor Point", "\tFrame\tX pixels\tY pixels\tZ pixels\t"])
  lines.append(all.map(it => "\t{it.frame}\t{it.center_x}\t{it.center_y}\t0\t"))
  lines.append(["", "Transform\tScale", "\tFrame\tX percent\tY percent\tZ percent\t"])
  lines.append(all.map(it => "\t{it.frame}\t{it.scale_percent}\t{it.scale_percent}\t100\t"))
  lines.append(["", "", "End of Keyframe Data", ""])
  lines.join("\r\n")
}
