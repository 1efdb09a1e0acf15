// The framing values, in the forms that other programs read.
import csv
import fields
import json { Json }
import ./camera { Version }
import ./geometry { Artwork, Rect, in_pixels }
import ./plan { Plan }
import ./track

pub type Pixels = Decimal(3)

// `x` and `y` are the frame's top left corner. To show it, put its center in the middle of the
// video, and scale the artwork to `scale_percent`.
pub data Row {
  frame: Int,
  seconds: F64,
  x: Pixels,
  y: Pixels,
  width: Pixels,
  height: Pixels,
  center_x: Pixels,
  center_y: Pixels,
  scale_percent: F64,
}

pub Row is csv.Csv
pub Row is Json
pub Row is fields.Fields

data Video is Json { width: Int, height: Int, frames: List<Row> }
data BothVideos is Json { artwork: Artwork, frames_per_second: F64, wide: Video, tall: Video }

pub fn rows(plan: Plan, version: Version) -> List<Row> {
  // Each frame has one row, in order, with exactly the rectangle that `track` proves the rules of.
  claim result.size == plan.timeline.frame_count
  claim every at in 0..result.size {
    result[at].frame == at and has_rectangle(result[at], track.frames(plan, version)[at])
  }

  frames = track.frames(plan, version)
  List.filled_by(frames.size, at => row(plan, version, at, frames[at]))
}

spec fn has_rectangle(row: Row, rect: Rect) -> Bool {
  row.x.units == rect.x
    and row.y.units == rect.y
    and row.width.units == rect.width
    and row.height.units == rect.height
}

fn row(plan: Plan, version: Version, frame: Int, rect: Rect) -> Row {
  scale = F64(plan.quality.resolution.width(version)) / in_pixels(rect.width)
  Row {
    frame,
    seconds: plan.timeline.rate.seconds(frame).round_to(3),
    x: Pixels.units(rect.x),
    y: Pixels.units(rect.y),
    width: Pixels.units(rect.width),
    height: Pixels.units(rect.height),
    center_x: Pixels.units(rect.center().x),
    center_y: Pixels.units(rect.center().y),
    scale_percent: (scale * 100.0).round_to(4),
  }
}

pub fn as_csv(plan: Plan, version: Version) -> Text {
  var writer = csv.Writer.for_programs(',')
  writer.write_header<Row>()
  for line in rows(plan, version) {
    writer.write_record(line) catch _ { panic("a row holds only numbers") }
  }

  writer.take_text()
}

pub fn as_json(plan: Plan) -> Text {
  json.encode(BothVideos {
    artwork: plan.artwork,
    frames_per_second: plan.timeline.rate.per_second,
    wide: video(plan, :wide),
    tall: video(plan, :tall),
  })
}

fn video(plan: Plan, version: Version) -> Video {
  size = plan.quality.resolution
  Video { width: size.width(version), height: size.height(version), frames: rows(plan, version) }
}

// The text that After Effects itself puts on the clipboard when keyframes are copied.
pub fn for_after_effects(plan: Plan, version: Version) -> Text {
  all = rows(plan, version)
  var lines: List<Text> = [
    "Adobe After Effects 8.0 Keyframe Data",
    "",
    "\tUnits Per Second\t{plan.timeline.rate.label}",
    "\tSource Width\t{plan.artwork.width}",
    "\tSource Height\t{plan.artwork.height}",
    "\tSource Pixel Aspect Ratio\t1",
    "\tComp Pixel Aspect Ratio\t1",
  ]

  lines.append(["", "Transform\tAnchor Point", "\tFrame\tX pixels\tY pixels\tZ pixels\t"])
  lines.append(all.map(it => "\t{it.frame}\t{it.center_x}\t{it.center_y}\t0\t"))
  lines.append(["", "Transform\tScale", "\tFrame\tX percent\tY percent\tZ percent\t"])
  lines.append(all.map(it => "\t{it.frame}\t{it.scale_percent}\t{it.scale_percent}\t100\t"))
  lines.append(["", "", "End of Keyframe Data", ""])
  lines.join("\r\n")
}
