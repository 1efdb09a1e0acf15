// Everything that the editor has decided. The frames and the warnings are worked out from it.
import json { Json }
import ./band
import ./camera { Camera, Version }
import ./geometry { Artwork, Rect, SavedRect }
import ./shot { Shot }
import ./sketch { Stroke }
import ./softness { Quality }
import ./speed { SpeedLimit }
import ./timeline { Keyframe, Timeline }

pub data Subject is Json { name: Text, area: SavedRect }

// What's behind the sketch, to stand in for the real drawing.
pub type Backdrop = paper | harbor | picture(storage_key: Text)
pub Backdrop is Json

pub type Plan {
  pub readonly artwork: Artwork,
  pub readonly subjects: Map<Int, Subject> = Map(),
  pub backdrop: Backdrop = :paper,
  pub sketch: List<Stroke> = [],
  pub timeline: Timeline,
  pub quality: Quality = Quality {},
  pub speed_limit: SpeedLimit = 120,
  pub tall_captions: band.Percent = 0,
}
  claim every _, subject in @subjects { @artwork.bounds().contains(subject.area) }

pub Plan is Json

pub fn Plan.new(artwork: Artwork, take timeline: Timeline) -> Plan { Plan { artwork, timeline } }

// Twenty seconds of the whole artwork.
pub fn Plan.blank(artwork: Artwork) -> Plan {
  whole = Shot { framing: Camera { artwork, version: :wide }.overview() }
  line = Timeline.of(:fps_30, 600, [Keyframe { arrives: 0, leaves: 30, shot: whole }])
  Plan(artwork, line else panic("one keyframe is in order"))
}

pub fn Plan.camera(self, version: Version) -> Camera { Camera { artwork: @artwork, version } }

// The wide version has no band.
pub fn Plan.band_percent(self, version: Version) -> band.Percent {
  if version == :tall { @tall_captions } else { 0 }
}

pub fn Plan.held_by(self, shot: Shot) -> read Subject? { @subjects.get(try shot.subject) }
pub fn Plan.held_area(self, shot: Shot) -> Rect? { @held_by(shot)?.area }

pub fn Plan.kept_area(self, frame: Int) -> Rect? {
  @subjects.get(try @timeline.kept_at(frame))?.area
}

pub fn Plan.frame_of(self, shot: Shot, version: Version) -> Rect {
  // A wide framing that keeps the rules is left exactly as it was set.
  spec has_subject = if @held_area(shot) is some(area) { shot.framing.contains(area) }
  spec is_good =
    @camera(:wide).allows(shot.framing) and shot.framing.width >= 16_000 and has_subject
  claim if version == :wide and is_good { result == shot.framing }

  held = @held_area(shot)
  band.lowered(shot.frame(@camera(version), held), held, @band_percent(version), @artwork)
}

// The band leaves a keyframe's wide frame alone, and only takes its tall one down, by just enough.
pub proof fn band_only_lowers_a_keyframe(plan: Plan, shot: Shot, version: Version) {
  require plan.frame_of(shot, version) returns _

  spec (frame, held) = (plan.frame_of(shot, version), plan.held_area(shot))
  spec plain = shot.frame(plan.camera(version), held)
  claim if version == :wide or plan.tall_captions == 0 { frame == plain }
  claim if version == :tall {
    band.is_lowered(plain, frame, held, plan.tall_captions, plan.artwork)
  }
}

pub fn Plan.is_sharp(self, shot: Shot, version: Version) -> Bool {
  not @quality.is_soft(version, @frame_of(shot, version))
}

// So a shot has the same frames in both plans, and they're as sharp.
pub spec fn has_same_setting(plan: Plan, other: Plan) -> Bool {
  plan.artwork == other.artwork
    and identical(plan.subjects, other.subjects)
    and plan.quality == other.quality
    and plan.tall_captions == other.tall_captions
    and plan.timeline.rate == other.timeline.rate
    and plan.timeline.frame_count == other.timeline.frame_count
}

// Adds or replaces a subject. An area that's over an edge is slid back in.
pub fn Plan.set_subject(edit self, id: Int, name: Str, area: Rect) {
  @subjects[id] = Subject { name, area: @artwork.place(area) }
}

// The keyframes that held it keep the wide framing that they had.
pub fn Plan.remove_subject(edit self, id: Int) {
  // Or else the next subject to get its id would be held there.
  claim not @subjects.has(id)
  claim every keyframe in @timeline.keyframes { keyframe.shot.subject != id }

  // Every other subject stays, and is still held wherever it was.
  claim every other, subject in old @subjects { other == id or @subjects.get(other) == subject }
  claim every i, keyframe in old @timeline.keyframes {
    keyframe.shot.subject == id or @timeline.keyframes.get(i) == keyframe
  }

  before = copy self
  @timeline.change_shots(shot => {
    if shot.subject != id { return shot }
    Shot { ..shot, subject: none, framing: before.frame_of(shot, :wide) }
  })

  @subjects.retain((other, _) => other != id)
}

// The same picture at another size. Subjects and framings keep their places in it.
pub fn Plan.resized(self, artwork: Artwork) -> Plan {
  // No subject is lost, and each keyframe keeps everything but its framing.
  claim every id, subject in @subjects { result.subjects.get(id)?.name == subject.name }
  claim every i, before in @timeline.keyframes {
    result.timeline.keyframes.get(i) is some(after)
      and after == Keyframe { ..before, shot: Shot { ..before.shot, framing: after.shot.framing } }
  }

  var changed = Plan { ..copy self, artwork, subjects: Map() }
  for id, subject in @subjects {
    changed.set_subject(id, subject.name, subject.area.stretched(@artwork, artwork))
  }

  wide = changed.camera(:wide)
  changed.timeline.change_shots(shot => Shot {
    ..shot,
    framing: wide.cover(shot.framing.stretched(@artwork, artwork)),
  })

  changed
}
