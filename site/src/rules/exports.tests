import crc
import ../drawn { drawn_plan }
import ../helpers { earlier_plan, plan_of, rect }
import ./rate { Rate }
import ./sample
import ./shot { Shot }
import ./softness { Resolution }
import ./timeline { Keyframe, Timeline }

fn two_shots() -> Plan {
  plan_of([
    Shot { framing: rect(100, 200, 3840, 2160) },
    Shot { framing: rect(9000, 50, 2560, 1440) },
  ])
}

test "a CSV file has a header, and then a line for each frame" {
  lines = as_csv(two_shots(), :tall).lines()
  expect lines.size == 301
  expect lines[0] == "frame,seconds,x,y,width,height,center_x,center_y,scale_percent"
  expect lines[1] == "0,0,1412.500,200.000,1215.000,2160.000,2020.000,1280.000,88.8889"
  expect lines[300] == "299,9.967,9875.000,50.000,810.000,1440.000,10280.000,770.000,133.3333"
}

test "the files read back as the rows" {
  both = json.decode<BothVideos>(as_json(two_shots()))
  expect both.wide == Video { width: 1920, height: 1080, frames: rows(two_shots(), :wide) }
  expect both.tall == Video { width: 1080, height: 1920, frames: rows(two_shots(), :tall) }
  expect csv.decode<Row>(as_csv(two_shots(), :wide), ',') == both.wide.frames
}

test "After Effects gets an anchor point and a scale for each frame" {
  text = for_after_effects(two_shots(), :wide)
  expect text.lines().count(line => line.size > 1 and line[1].is_digit()) == 600
  expect text.lines().filter(line => line.starts_with("\t299\t")) == [
    "\t299\t10280.000\t770.000\t0\t",
    "\t299\t75\t75\t100\t",
  ]
}

// A hundred frames of one shot, whose frames are 3840 × 2160 and 1215 × 2160.
fn still(chosen: Rate, resolution: Resolution) -> Plan {
  only = Keyframe { arrives: 0, leaves: 0, shot: Shot { framing: rect(100, 200, 3840, 2160) } }
  line = Timeline.of(chosen, 100, [only]) else panic("one keyframe is in order")
  var made = Plan(Artwork { width: 16_000, height: 9600 }, line)
  made.quality.resolution = resolution
  made
}

test "every export goes by the frame rate" {
  (chosen, written, last_moment) = each(
    (Rate.fps_23_976, 23.976, 4.129),
    (Rate.fps_24, 24.0, 4.125),
    (Rate.fps_25, 25.0, 3.96),
    (Rate.fps_29_97, 29.97, 3.303),
    (Rate.fps_30, 30.0, 3.3),
    (Rate.fps_50, 50.0, 1.98),
    (Rate.fps_60, 60.0, 1.65),
  )

  made = still(chosen, :full_hd)
  text = as_json(made)
  file = json.parse(text)
  expect file.at("frames_per_second").decode<F64>().round_to(3) == written
  for version in Version.all {
    expect file.at(version.name).at("frames").decode<List<Row>>()[99].seconds == last_moment
    expect as_csv(made, version).lines()[100].starts_with("99,{last_moment},")
    expect for_after_effects(made, version).lines()[2] == "\tUnits Per Second\t{written}"
  }
}

test "every export goes by the resolution" {
  (resolution, version, size, percent) = each(
    (Resolution.hd, Version.wide, (1280, 720), 33.3333),
    (Resolution.hd, Version.tall, (720, 1280), 59.2593),
    (Resolution.full_hd, Version.wide, (1920, 1080), 50.0),
    (Resolution.full_hd, Version.tall, (1080, 1920), 88.8889),
    (Resolution.quad_hd, Version.wide, (2560, 1440), 66.6667),
    (Resolution.quad_hd, Version.tall, (1440, 2560), 118.5185),
    (Resolution.ultra_hd, Version.wide, (3840, 2160), 100.0),
    (Resolution.ultra_hd, Version.tall, (2160, 3840), 177.7778),
  )

  made = still(:fps_30, resolution)
  text = as_json(made)
  written = json.parse(text).at(version.name).decode<Video>()
  expect (written.width, written.height) == size and written.frames[99].scale_percent == percent
  expect as_csv(made, version).lines()[100].ends_with(",{percent}")
  expect for_after_effects(made, version).contains("\t99\t{percent}\t{percent}\t100\t")
}

test "the JSON and the After Effects text of a one-frame video, in full" {
  var made = still(:fps_24, :hd)
  made.timeline = made.timeline.with_length(1) else panic("the keyframe is at frame 0")
  expect as_json(made)
    == [
      `{"artwork":{"width":16000,"height":9600},"frames_per_second":24,`,
      `"wide":{"width":1280,"height":720,"frames":[{"frame":0,"seconds":0,`,
      `"x":100.000,"y":200.000,"width":3840.000,"height":2160.000,`,
      `"center_x":2020.000,"center_y":1280.000,"scale_percent":33.3333}]},`,
      `"tall":{"width":720,"height":1280,"frames":[{"frame":0,"seconds":0,`,
      `"x":1412.500,"y":200.000,"width":1215.000,"height":2160.000,`,
      `"center_x":2020.000,"center_y":1280.000,"scale_percent":59.2593}]}}`,
    ].join("")

  expect for_after_effects(made, :tall)
    == [
      "Adobe After Effects 8.0 Keyframe Data",
      "",
      "\tUnits Per Second\t24",
      "\tSource Width\t16000",
      "\tSource Height\t9600",
      "\tSource Pixel Aspect Ratio\t1",
      "\tComp Pixel Aspect Ratio\t1",
      "",
      "Transform\tAnchor Point",
      "\tFrame\tX pixels\tY pixels\tZ pixels\t",
      "\t0\t2020.000\t1280.000\t0\t",
      "",
      "Transform\tScale",
      "\tFrame\tX percent\tY percent\tZ percent\t",
      "\t0\t59.2593\t59.2593\t100\t",
      "",
      "",
      "End of Keyframe Data",
      "",
    ].join("\r\n")
}

// The numbers on each line of one of the pasted text's two tables.
fn pasted_table(text: Str, title: Str) -> List<List<F64>> {
  lines = text.lines()
  heading = lines.find("Transform\t{title}") else panic("the table is there")
  rest = lines[heading + 2..]
  end = rest.find("") else panic("a blank line ends it")
  rest[..end].map(line => line.words().list().map(word => word.to_float() else panic("a number")))
}

// Does what After Effects would with the text, and finds where each frame's corners land.
fn expect_pasted_frames(made: Plan, version: Version) {
  text = for_after_effects(made, version)
  (anchors, scales) = (pasted_table(text, "Anchor Point"), pasted_table(text, "Scale"))
  expect anchors.size == made.timeline.frame_count and scales.size == anchors.size

  size = made.quality.resolution
  screen = Rect { x: 0, y: 0, width: size.width(version), height: size.height(version) }
  for at, frame in track.frames(made, version) {
    (anchor, scale) = (anchors[at], scales[at])
    expect anchor[0] == F64(at) and scale[0] == F64(at)
    for index, corner in frame.corners() {
      x = (F64(corner.x) / 1000.0 - anchor[1]) * scale[1] / 100.0 + F64(screen.width) / 2.0
      y = (F64(corner.y) / 1000.0 - anchor[2]) * scale[2] / 100.0 + F64(screen.height) / 2.0
      wanted = screen.corners()[index]
      expect x.is_near(F64(wanted.x), 0.26) and y.is_near(F64(wanted.y), 0.26)
    }
  }
}

test "the pasted anchor points and scales show each frame's rectangle" (seed: u64) {
  for version in Version.all { expect_pasted_frames(drawn_plan(seed, 2), version) }
}

// A center's rounding shows most in the smallest frame, and a scale's in the largest.
test "they do so from the smallest frame to the largest" {
  var made = Plan.blank(Artwork { width: 999_740, height: 1_000_000 })
  made.quality.resolution = each(Resolution.hd, Resolution.ultra_hd)
  made.timeline.set_shot_at(599, Shot { framing: rect(0, 0, 16, 9) })
  for version in Version.all { expect_pasted_frames(made, version) }
}

test "any plan's CSV and JSON read back as its rows" (seed: u64, version: Version) {
  made = drawn_plan(seed, 2)
  text = as_json(made)
  expect json.parse(text).at(version.name).at("frames").decode<List<Row>>() == rows(made, version)
  expect csv.decode<Row>(as_csv(made, version), ',') == rows(made, version)
}

fn checksum(made: Plan) -> Int {
  texts = Version.all.map(it => as_csv(made, it) + for_after_effects(made, it))
  crc.crc32(0, as_json(made) + texts.join(""))
}

// These checksums were taken before there was a band for captions.
test "the sample, a new plan and an earlier file export just what they always have" {
  expect checksum(sample.harbor()) == 576_695_447
  expect checksum(Plan.blank(Artwork { width: 12_000, height: 8000 })) == 2_241_647_171
  expect checksum(json.decode<Plan>(earlier_plan)) == 876_931_573
}

// These were taken before a covered subject had a warning.
test "a band that covers some of the sample's subjects exports just what it always has" {
  (percent, wanted) = each((20, 2_412_572_445), (25, 3_181_393_948))
  var made = sample.harbor()
  made.tall_captions = percent
  expect checksum(made) == wanted
}
