import icons { Icon }
import uploads
import ../state/editor
import ../state/picture
import ./size_form { SizeForm }

pub view ArtworkPanel() {
  live artwork = editor.plan.artwork

  <header class="panel-heading">
    <h2>"The real artwork's size"</h2>
  </header>
  <SizeForm
    key="{@artwork.width}x{@artwork.height}"
    start={@artwork}
    button="Resize"
    on.choose={editor.change(it => it = it.resized(value))}
  />
  <small class="muted">"Subjects and framings keep their places in the picture."</small>
  <StandInButtons/>
}

view StandInButtons() {
  <header class="panel-heading"><h2>"Its stand-in"</h2></header>
  <div class="row">
    <uploads.FileButton
      class="small"
      accept="image/*"
      multiple={false}
      aria-busy={picture.choose.running}
      on.files={for file in value { picture.choose(file) }}
    >
      <Icon name={icons.image}/>"Use a picture"
    </uploads.FileButton>
    <button
      class="ghost small"
      disabled={editor.plan.backdrop == :paper}
      on.click={editor.change(it => it.backdrop = :paper)}
    >
      "Remove it"
    </button>
    <button
      class="ghost small end"
      disabled={editor.plan.sketch.is_empty()}
      on.click={editor.change(it => it.sketch.clear())}
    >
      <Icon name={icons.eraser}/>"Erase the sketch"
    </button>
  </div>
  if picture.is_missing {
    <p class="alert warning">"This plan's picture isn't in this browser. Choose it again."</p>
  }
  <small class="muted">
    "Sketch on the stage, or drop a picture on it. A picture never leaves this device. "
    "The previews show a reduced copy, so go by the warnings to judge softness."
  </small>
}
