import icons { Icon }
import ../state/editor
import ./size_form { SizeForm }

pub view ArtworkPanel() {
  live artwork = editor.plan.artwork

  <header class="panel-heading">
    <h2>"The real artwork's size"</h2>
    <button
      class="ghost small"
      disabled={editor.plan.sketch.is_empty()}
      on.click={editor.change(it => it.sketch.clear())}
    >
      <Icon name={icons.eraser}/>"Erase the sketch"
    </button>
  </header>
  <SizeForm
    key="{@artwork.width}x{@artwork.height}"
    start={@artwork}
    button="Resize"
    on.choose={editor.change(it => it = it.resized(value))}
  />
  <small class="muted">"Subjects and framings keep their places in the picture."</small>
}
