// The timeline: a ruler to scrub along, and keyframes to drag.
import browser
import page
import ../rules/timeline { Keyframe }
import ../state/editor
import ../state/playback
import ../state/pushing
import ../state/warnings
import ./typing
import ./zoom_graph { ZoomGraph }

// How many of the screen's pixels a click may slip by before it's a drag.
const most_slip = 3.0

type Part = playhead | keyframe(Int) | hold_end(Int)

// `origin` is the frame that the part was at, and `from` is the one under the pointer then.
// `click_x` is where it was pressed, for as long as that may be just a click.
// `frame_count` is the video's length then, which sets the scale even while pushing changes it.
data Drag {
  part: Part,
  origin: Int,
  from: Int,
  frame_count: Int,
  click_x: F64?,
  pointer: Int,
  gesture: Int,
}

var drag: Drag? = none

live line = editor.plan.timeline

fn percent(frame: Int) -> F64 { F64(frame) * 100.0 / F64(@line.frame_count) }

fn frame_under(event: PointerEvent, frame_count: Int) -> Int {
  box = page.rect("#lanes") else panic("the pointer is on the lanes")
  ((event.client_x - box.x) / box.width * F64(frame_count)).round().to_int_clamped()
}

fn grab(event: PointerEvent, part: Part, origin: Int) {
  event.stop_propagation()
  if event.button != 0 { return }
  @drag = Drag {
    part,
    origin,
    from: frame_under(event, @line.frame_count),
    frame_count: @line.frame_count,
    click_x: if part == :playhead { none } else { event.client_x },
    pointer: event.id,
    gesture: editor.begin(),
  }

  playback.seek(origin)
}

fn pull(event: PointerEvent) {
  held = @drag else return
  if event.id != held.pointer or not editor.is_under_way(held.gesture) { return }
  if held.click_x is some(x) and (event.client_x - x).abs() <= most_slip { return }
  @drag = Drag { ..held, click_x: none }
  frame = held.origin + frame_under(event, held.frame_count) - held.from
  match held.part {
    :playhead => playback.seek(frame)
    :keyframe(index) => {
      editor.preview(held.gesture, it => pushing.slide(edit it.timeline, index, frame))
      playback.seek(@line.keyframes[index].arrives)
    }
    :hold_end(index) => {
      editor.preview(held.gesture, it => pushing.hold_until(edit it.timeline, index, frame))
      playback.seek(@line.keyframes[index].leaves)
    }
  }
}

fn let_go(event: PointerEvent) {
  held = @drag else return
  if event.id != held.pointer { return }
  editor.finish(held.gesture)
  @drag = none
}

pub view Lanes() {
  <div
    id="lanes"
    on.mount={typing.enter_before_press_on(element)}
    on.pointerdown={grab(event, :playhead, frame_under(event, @line.frame_count))}
    on.pointermove={pull(event)}
    on.pointerup={let_go(event)}
    on.pointercancel={editor.cancel()}
  >
    <div class="ruler" aria-hidden="true">
      for second in @line.rate.ruler_seconds(@line.frame_count) {
        <span style.left="{percent(@line.rate.frames(F64(second)))}%">"{second} s"</span>
      }
    </div>
    <div class="keyframes">
      for fast in warnings.fast_moves { <FastMark index={fast.index}/> }
      for index, keyframe in @line.keyframes key index {
        <Marker index={index} keyframe={keyframe}/>
      }
    </div>
    <ZoomGraph/>
    <div class="playhead" style.left="{percent(playback.frame)}%"></div>
  </div>
}

view FastMark(index: Int) {
  <div
    class="fast-mark"
    role="img"
    aria-label="The move from keyframe {index + 1} to {index + 2} is too fast"
    data-tip="This move is too fast"
    style.left="{percent(@line.keyframes[index].leaves)}%"
    style.width="{percent(@line.move_length(index))}%"
  ></div>
}

// An empty on.pointermove makes a part keep the pointer, whose moves then bubble to the lanes.
view Marker(index: Int, keyframe: Keyframe) {
  <div
    class="marker"
    class.current={@line.index_at(playback.frame) == index}
    style.left="{percent(keyframe.arrives)}%"
    style.--hold="{percent(keyframe.leaves - keyframe.arrives)}%"
  >
    <button
      class="plain"
      aria-label="Keyframe {index + 1}"
      on.pointerdown={grab(event, :keyframe(index), keyframe.arrives)}
      on.pointermove={}
      on.click={playback.seek(keyframe.arrives)}
    >
      "{index + 1}"
    </button>
    <div
      class="hold-end"
      data-tip="Drag to hold for longer"
      on.pointerdown={grab(event, :hold_end(index), keyframe.leaves)}
      on.pointermove={}
    ></div>
    <span class="held-name">{editor.plan.held_by(keyframe.shot)?.name else ""}</span>
  </div>
}
