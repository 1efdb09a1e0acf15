// The two sliders that adjust a keyframe's tall frame.
import browser
import ../rules/shot { Shot, most_tall_height }
import ../rules/timeline { Keyframe }
import ../state/commands
import ../state/editor
import ../state/playback
import ./held_key
import ./typing

var gesture = 0

// The sliders go when the playhead leaves their keyframe, and wouldn't hear that they're let go.
task finish_when_left {
  restart on editor.plan.timeline.index_at(playback.frame)

  editor.finish(@gesture)
}

pub view TallSliders(keyframe: Keyframe) {
  // The previews follow the slider, but the whole slide is one step of Undo.
  fn slide(shot: Shot) {
    playback.pause()
    if not editor.is_under_way(@gesture) { @gesture = editor.begin() }
    editor.preview(@gesture, it => it.timeline.set_shot_at(keyframe.arrives, shot))
  }

  <div
    class="fields"
    on.mount={
      typing.enter_before_press_on(element)
      held_key.watch(element)
    }
    on.keydown={commands.keep_arrows(event)}
    on.change={editor.finish(@gesture, is_key_repeat: held_key.is_repeating)}
    on.pointercancel={editor.cancel()}
  >
    <label>
      "Tall: left or right"
      <input
        type="range"
        min="-100"
        max="100"
        value={keyframe.shot.tall_shift}
        on.input={slide(Shot { ..keyframe.shot, tall_shift: value })}
      />
    </label>
    <label>
      "Tall: more room"
      <input
        type="range"
        min="100"
        max={most_tall_height}
        value={keyframe.shot.tall_height}
        on.input={slide(Shot { ..keyframe.shot, tall_height: value })}
      />
    </label>
  </div>
}
