// The settings of the keyframe that's under the playhead.
import icons { Icon }
import ../rules/close_ups
import ../rules/framing
import ../rules/geometry { Rect }
import ../rules/move { Pace, PullBack }
import ../rules/shot { Shot }
import ../rules/timeline { Keyframe }
import ../state/editor
import ../state/frames
import ../state/playback
import ../state/pushing
import ../state/tools
import ./number_fields { LengthField, TimeField }
import ./tall_sliders { TallSliders }

live line = editor.plan.timeline
live current = @line.index_at(playback.frame)

pub view CameraPanel() {
  match @current {
    some(index) => <KeyframeForm key={index} index={index} keyframe={@line.keyframes[index]}/>
    none => <div class="between">
      <h2>
        match @line.phase_at(playback.frame) {
          :moving(to) => "Moving from keyframe {to} to {to + 1}"
          :resting(on) => "Resting on keyframe {on + 1}"
        }
      </h2>
      if @line.phase_at(playback.frame) is :moving(to) { <MoveSpeed index={to - 1}/> }
      <p class="muted">
        "Drag the frame to set a new framing at this moment, or keep the one it has."
      </p>
      <button on.click={tools.add_keyframe()}>
        <Icon name={icons.diamond_plus}/>"Add a keyframe here"
      </button>
    </div>
  }
}

view KeyframeForm(index: Int, keyframe: Keyframe) {
  <header class="panel-heading">
    <h2>"Keyframe {index + 1}"</h2>
    <button class="ghost small" disabled={@line.keyframes.size == 1} on.click={tools.delete()}>
      <Icon name={icons.trash_2}/>"Delete"
    </button>
  </header>
  if index > 0 { <MoveSpeed index={index - 1}/> }
  <div class="fields">
    <TimeField
      label="At (s)"
      frames={keyframe.arrives}
      rate={@line.rate}
      on.enter={
        editor.change(it => pushing.slide(edit it.timeline, index, value))
        playback.seek(@line.keyframes[index].arrives)
      }
    />
    <TimeField
      label="Hold (s)"
      frames={keyframe.leaves - keyframe.arrives}
      rate={@line.rate}
      on.enter={
        editor.change(it => pushing.hold_until(edit it.timeline, index, keyframe.arrives + value))
        playback.seek(keyframe.arrives)
      }
    />
    <label>
      "Keep in view"
      <select
        value={keyframe.shot.subject}
        on.change={set_shot(keyframe, close_ups.holding(editor.plan, keyframe.shot, value))}
      >
        <option value="">"Nothing"</option>
        for id, subject in editor.plan.subjects key id {
          <option value={id}>{subject.name}</option>
        }
      </select>
    </label>
    <FramingFields keyframe={keyframe}/>
  </div>
  <TallSliders keyframe={keyframe}/>
  if index > 0 {
    <div class="fields"><MoveFields keyframe={keyframe}/></div>
  }
}

view MoveSpeed(index: Int) {
  <p class="move-speed">
    if frames.speeds[index] is some(speeds) {
      "{@line.rate.time_text(@line.move_length(index))} move · "
      <b class="is-wide">"Wide"</b>" {speeds.wide}% · "
      <b class="is-tall">"Tall"</b>" {speeds.tall}%"
    } else {
      "Cut"
    }
  </p>
}

fn set_shot(keyframe: Keyframe, shot: Shot) {
  editor.change(it => it.timeline.set_shot_at(keyframe.arrives, shot))
}

view FramingFields(keyframe: Keyframe) {
  live frame = editor.plan.frame_of(keyframe.shot, :wide)

  fn reframe(wanted: Rect) {
    editor.change(it => framing.reframe(edit it, keyframe.arrives, wanted))
  }

  <LengthField label="Left" length={@frame.x} on.enter={reframe(Rect { ..@frame, x: value })}/>
  <LengthField label="Top" length={@frame.y} on.enter={reframe(Rect { ..@frame, y: value })}/>
  <LengthField
    label="Width"
    length={@frame.width}
    on.enter={reframe(Rect.around(@frame.center(), value, 0))}
  />
}

view MoveFields(keyframe: Keyframe) {
  claim before set_shot(changed, shot) { shot.subject == changed.shot.subject }

  <label>
    "Move to here"
    <select
      value={keyframe.shot.pace}
      on.change={set_shot(keyframe, Shot { ..keyframe.shot, pace: value })}
    >
      for pace in Pace.all { <option value={pace.name}>{pace.label}</option> }
    </select>
  </label>
  <label>
    "Pull back if it's far"
    <select
      value={keyframe.shot.pull_back}
      on.change={set_shot(keyframe, Shot { ..keyframe.shot, pull_back: value })}
    >
      for amount in PullBack.all { <option value={amount.name}>{amount.label}</option> }
    </select>
  </label>
}
