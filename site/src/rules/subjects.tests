import ../drawn { drawn_plan }
import ../helpers { Patch, gull, plan_of, rect, train }
import ./geometry { Artwork }
import ./shot { TallHeight }
import ./softness { Quality }

const on_gull = Shot { framing: rect(1000, 1500, 3200, 1800), subject: gull }

test "a moved subject takes along only the framings that hold it" {
  var made = plan_of([on_gull, Shot { ..on_gull, subject: none }])
  mark(edit made, gull, rect(5000, 2100, 400, 300))
  expect made.timeline.keyframes.map(it => it.shot.framing)
    == [rect(4000, 1600, 3200, 1800), on_gull.framing]
}

test "a new subject doesn't inherit the holds of a deleted one" {
  var made = plan_of([on_gull])
  made.remove_subject(gull)
  expect unused_id(made) == gull and made.timeline.keyframes[0].shot.subject is none
}

test "a tour spreads its stops over the video, and ends on the whole artwork" {
  toured = tour(plan_of([on_gull])) else panic("there's room")
  expect toured.keyframes.map(it => (it.arrives, it.leaves)) == [(0, 41), (128, 170), (257, 299)]
  expect toured.keyframes.map(it => it.shot.subject) == [gull, train, none]
  expect toured.keyframes.map(it => it.shot.framing.width / 1000) == [1920, 8960, 16_000]
}

test "a tour lengthens the video, up to its limit" {
  var made = plan_of([on_gull])
  for id in 3..=99 { mark(edit made, id, rect(id, id, 10, 10)) }
  expect tour(made)?.frame_count == 298 * 30
  mark(edit made, 100, rect(0, 0, 10, 10))
  expect tour(made) is none
}

test "a visit just before a keyframe leaves time to move there" {
  var made = plan_of([on_gull, on_gull])
  visit(edit made, train, 70)
  expect made.timeline.keyframes.map(it => (it.arrives, it.leaves))
    == [(0, 30), (70, 80), (90, 120)]
}

// Sides are drawn in hundreds of pixels, up to 25,600, since that's where sharpness is in doubt.
data Scene { sides: (u8, u8), subject: Patch, quality: Quality }

fn Scene.planned(self) -> Plan {
  artwork = Artwork { width: 100 + Int(@sides.0) * 100, height: 100 + Int(@sides.1) * 100 }
  var made = Plan.blank(artwork)
  made.quality = @quality
  made.set_subject(gull, "Gull", @subject.on(artwork))
  made
}

// The slider has risen from `start` past no sharp setting, and is back there if none is sharp.
fn expect_just_sharp(made: Plan, chosen: Shot, start: Int) {
  is_soft = made.quality.is_soft(:tall, made.frame_of(chosen, :tall))
  expect if is_soft { chosen.tall_height == start } else { chosen.tall_height >= start }
  for tall_height in start..(if is_soft { 318 } else { chosen.tall_height }) {
    expect made.quality.is_soft(:tall, made.frame_of(Shot { ..chosen, tall_height }, :tall))
  }
}

test "each stop of a tour is just sharp on a phone, if any setting is" (scene: Scene) {
  made = scene.planned()
  toured = tour(made) else panic("there's room")
  for keyframe in toured.keyframes { expect_just_sharp(made, keyframe.shot, 100) }
}

test "a visit is just sharp on a phone, if any setting is, and takes no room away" (
  scene: Scene,
  tall_height: TallHeight,
) {
  var made = scene.planned()
  made.timeline.change_shots(it => Shot { ..it, tall_height })
  for frame in [0, 100] { visit(edit made, gull, frame) }
  expect_just_sharp(made, made.timeline.keyframes[0].shot, tall_height)
  expect_just_sharp(made, made.timeline.keyframes[1].shot, 100)
}

test "a close-up is the same whether it comes from a tour, a visit or Keep in view" (seed: u64) {
  made = drawn_plan(seed, 2)
  (start, area) = (made.timeline.keyframes[0].shot, made.subjects.values()[0].area)
  var visited = copy made
  for frame in [0, 10] { visit(edit visited, 1, frame) }
  toured = tour(made)?.shot_at(0) else panic("a tour begins with a keyframe")
  end = made.timeline.keyframes[1].shot
  expect visited.timeline.shot_at(10) == Shot { ..toured, pace: end.pace, pull_back: end.pull_back }

  (kept, wide) = (close_ups.holding(made, start, 1), made.frame_of(start, :wide))
  if wide.contains(area) {
    expect kept == Shot { ..start, framing: wide, subject: 1, tall_shift: 0 }
  } else {
    expect kept == visited.timeline.shot_at(0)
  }
}
