import widgets/dialog
import ../rules/geometry { Artwork }
import ../rules/plan { Plan }
import ../state/editor
import ../state/playback
import ../state/tools
import ./size_form { SizeForm }

pub view NewPlanDialog(on.close) {
  fn start(artwork: Artwork) {
    editor.change(it => it = Plan.blank(artwork))
    playback.seek(0)
    tools.pick(:artwork)
    on.close()
  }

  <dialog.Dialog aria-label="New plan" on.close={on.close()}>
    <div class="stack">
      <h2>"How large is the real artwork?"</h2>
      <p class="muted">
        "You'll get a blank stand-in of that size. Undo brings back the plan that's open."
      </p>
      <SizeForm
        start={Artwork { width: 12_000, height: 8000 }}
        button="Start"
        on.choose={start(value)}
      />
      <button class="ghost" on.click={on.close()}>"Cancel"</button>
    </div>
  </dialog.Dialog>
}
