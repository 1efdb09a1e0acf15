// What pressing and dragging on the stage do. Every point here is on the artwork.
import ../rules/framing
import ../rules/geometry { Point, Rect }
import ../rules/grip { Grip }
import ./editor
import ./playback

data Drag { gesture: Int, grip: Grip, from: Point, frame: Int }

var drag: Drag? = none

// The rectangle that has handles.
pub live target: Rect? = editor.rect_at(:wide, playback.frame)

pub fn press(point: Point, reach: Int) {
  playback.pause()
  @drag = Drag {
    gesture: editor.begin(),
    grip: Grip.at(point, @target, reach),
    from: point,
    frame: playback.frame,
  }
}

pub fn pull(point: Point) {
  held = @drag else return
  wanted = held.grip.pulled_wide(
    point.x - held.from.x,
    point.y - held.from.y,
    editor.plan.artwork.bounds(),
  )
  editor.preview(held.gesture, it => framing.reframe(edit it, held.frame, wanted))
}

pub fn release() {
  if @drag is some(held) { editor.finish(held.gesture) }
  @drag = none
}

// Goes to the tightest keyframe that shows this point.
pub fn tap(point: Point) {
  under =
    editor.plan.timeline.keyframes.filter(it => editor.plan.frame_of(it.shot, :wide).has(point))
  tightest = under.min_by(it => editor.plan.frame_of(it.shot, :wide).width) else return
  playback.seek(tightest.arrives)
}

pub fn add_keyframe() {
  (frame, shown) = (playback.frame, editor.rect_at(:wide, playback.frame))
  playback.pause()
  editor.change(it => framing.reframe(edit it, frame, shown))
}
