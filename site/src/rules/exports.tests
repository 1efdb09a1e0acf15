import ../helpers { plan_of, rect }
import ./shot { Shot }

fn two_shots() -> Plan {
  plan_of([
    Shot { framing: rect(100, 200, 3840, 2160) },
    Shot { framing: rect(9000, 50, 2560, 1440) },
  ])
}

test "a CSV file has a header, and then a line for each frame" {
  lines = as_csv(two_shots(), :tall).lines()
  expect lines.size == 301
  expect lines[0] == "frame,seconds,x,y,width,height,center_x,center_y,scale_percent"
  expect lines[1] == "0,0,1412.500,200.000,1215.000,2160.000,2020.000,1280.000,88.8889"
  expect lines[300] == "299,9.967,9875.000,50.000,810.000,1440.000,10280.000,770.000,133.3333"
}

test "the files read back as the rows" {
  both = json.decode<BothVideos>(as_json(two_shots()))
  expect both.wide == Video { width: 1920, height: 1080, frames: rows(two_shots(), :wide) }
  expect both.tall == Video { width: 1080, height: 1920, frames: rows(two_shots(), :tall) }
  expect csv.decode<Row>(as_csv(two_shots(), :wide), ',') == both.wide.frames
}

test "After Effects gets an anchor point and a scale for each frame" {
  text = for_after_effects(two_shots(), :wide)
  expect text.lines().count(line => line.size > 1 and line[1].is_digit()) == 600
  expect text.lines().filter(line => line.starts_with("\t299\t")) == [
    "\t299\t10280.000\t770.000\t0\t",
    "\t299\t75\t75\t100\t",
  ]
}
