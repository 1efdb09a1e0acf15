// The keyboard's shortcuts.
import widgets/shortcuts
import ./editor
import ./magnifier
import ./playback
import ./tools

pub table Action | label: Str                       | keys: Str {
  play           | "Play or pause"                  | "space"
  frame_back     | "Previous frame"                 | "left"
  frame_on       | "Next frame"                     | "right"
  keyframe_back  | "Previous keyframe"              | "j"
  keyframe_on    | "Next keyframe"                  | "k"
  add            | "Add a keyframe"                 | "a"
  delete         | "Delete the keyframe or subject" | "delete"
  cancel         | "Cancel a drag"                  | "escape"
  undo           | "Undo"                           | "mod+z"
  redo           | "Redo"                           | "mod+shift+z"
  look_left      | "Look left on a magnified stage" | "shift+left"
  look_right     | "Look right"                     | "shift+right"
  look_up        | "Look up"                        | "shift+up"
  look_down      | "Look down"                      | "shift+down"
}

pub live all = Action.all.map(id => shortcuts.Command { id, label: id.label, keys: id.keys })

var listener = shortcuts.Listener()

pub fn press(event: KeyEvent) {
  // With no unsaved change to take back, Escape is left for whatever is open.
  var usable = @all.filter(command => command.id != :cancel or editor.has_unsaved_change)

  // A Mac's Delete key is Backspace to the browser.
  usable.push(shortcuts.Command { id: Action.delete, label: "Delete", keys: "backspace" })
  if @listener.press(event, usable) is some(id) { run(id) }
}

// For a control that uses the arrow keys itself.
pub fn keep_arrows(event: KeyEvent) {
  if event.key.starts_with("Arrow") { event.stop_propagation() }
}

fn run(id: Action) {
  // Any shortcut takes back a drag. If that had changed something, Undo goes no further.
  had_unsaved_change = editor.has_unsaved_change
  editor.cancel()
  match id {
    :play => playback.toggle()
    :frame_back => playback.seek(playback.frame - 1)
    :frame_on => playback.seek(playback.frame + 1)
    :keyframe_back => playback.seek(playback.previous_keyframe else return)
    :keyframe_on => playback.seek(playback.next_keyframe else return)
    :add => tools.add_keyframe()
    :delete => tools.delete()
    :cancel => {}
    :undo => if not had_unsaved_change { editor.step_back() }
    :redo => editor.step_forward()
    :look_left => magnifier.step(right: -1.0)
    :look_right => magnifier.step(right: 1.0)
    :look_up => magnifier.step(down: -1.0)
    :look_down => magnifier.step(down: 1.0)
  }
}
