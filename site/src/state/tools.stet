// What pressing and dragging on the stage do. Every point here is on the artwork.
import ../rules/framing
import ../rules/geometry { Point, Rect }
import ../rules/grip { Grip }
import ../rules/sketch { Stroke }
import ../rules/subjects
import ./editor
import ./frames
import ./playback

pub table Tool | label: Str | hint: Str {
  artwork      | "Artwork"  | "Drag to sketch roughly where things are."
  subjects     | "Subjects" | "Drag a box round something that matters. Click one to adjust it."
  camera       | "Camera"   | "Pick a moment below, then drag the frame or draw a new one."
}

type Aim = framing_at(frame: Int) | subject(id: Int) | pencil

data Drag { gesture: Int, aim: Aim, grip: Grip, from: Point }

pub var tool = Tool.camera
var chosen_id: Int? = none
var drag: Drag? = none
var stroke = Stroke {}

// Undo can take away the subject that was chosen.
pub live selected: Int? = if @chosen_id is some(id) and editor.plan.subjects.has(id) {
  id
} else {
  none
}

// The rectangle that has handles.
pub live target: Rect? = match @tool {
  :artwork => none
  :camera => frames.rect_at(:wide, playback.frame)
  :subjects => if @selected is some(id) { editor.plan.subjects.get(id)?.area } else { none }
}

pub fn pick(chosen: Tool) {
  editor.cancel()
  @tool = chosen
}

pub fn select(id: Int?) { @chosen_id = id }

pub fn press(point: Point, reach: Int) {
  playback.pause()
  held = Grip.at(point, @target, reach)
  aim: Aim = match (@tool, @selected) {
    (:artwork, _) => :pencil
    (:camera, _) => :framing_at(playback.frame)
    (:subjects, some(id)) if not held.is_new() => :subject(id)
    (:subjects, _) => :subject(subjects.unused_id(editor.plan))
  }

  @drag = Drag { gesture: editor.begin(), aim, grip: held, from: point }
  @stroke = Stroke {}
  @stroke.extend_to(point, editor.plan.artwork)
}

pub fn pull(point: Point) {
  held = @drag else return
  (dx, dy, bounds) = (point.x - held.from.x, point.y - held.from.y, editor.plan.artwork.bounds())
  match held.aim {
    :pencil => {
      @stroke.extend_to(point, editor.plan.artwork)
      editor.preview(held.gesture, it => it.sketch.push(@stroke))
    }
    :framing_at(frame) => {
      wanted = held.grip.pulled_wide(dx, dy, bounds)
      editor.preview(held.gesture, it => {
        if wanted is some(area) { framing.reframe(edit it, frame, area) }
      })
    }
    :subject(id) => {
      wanted = held.grip.pulled(dx, dy, bounds)
      editor.preview(held.gesture, it => {
        if wanted is some(area) { subjects.mark(edit it, id, area) }
      })

      select(id)
    }
  }
}

pub fn release() {
  if @drag is some(held) { editor.finish(held.gesture) }
  @drag = none
}

pub fn tap(point: Point) {
  match @tool {
    :artwork => {}
    :camera => if framing.tightest_at(editor.plan, point) is some(found) {
      playback.seek(found.arrives)
    }
    :subjects => select(subjects.smallest_at(editor.plan, point))
  }
}

pub fn add_keyframe() {
  frame = playback.frame
  playback.pause()
  editor.change(it => framing.add_keyframe(edit it, frame))
}

pub fn delete() {
  if @tool == :subjects and @selected is some(id) { editor.change(it => it.remove_subject(id)) }
  if @tool == :camera and editor.plan.timeline.index_at(playback.frame) is some(index) {
    editor.change(it => it.timeline.remove(index))
  }
}
