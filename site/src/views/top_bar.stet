import icons { Icon }
import ../state/editor
import ../state/playback
import ./export_dialog { ExportDialog }
import ./help { Help }
import ./plan_menu { PlanMenu }
import ./theater { Theater }

pub view TopBar() {
  var is_exporting = false
  var is_watching = false

  fn watch() {
    playback.seek(0)
    playback.toggle()
    @is_watching = true
  }

  <h1><Icon name={icons.scan_search}/><span>"Pan and Zoom Planner"</span></h1>
  <button
    class="ghost icon"
    aria-label="Undo"
    data-tip="Undo"
    disabled={not editor.can_undo}
    on.click={editor.step_back()}
  >
    <Icon name={icons.undo_2}/>
  </button>
  <button
    class="ghost icon"
    aria-label="Redo"
    data-tip="Redo"
    disabled={not editor.can_redo}
    on.click={editor.step_forward()}
  >
    <Icon name={icons.redo_2}/>
  </button>
  <Help/>
  <PlanMenu/>
  <button on.click={watch()}>"Watch"</button>
  <button class="primary" on.click={@is_exporting = true}>"Export"</button>
  if @is_watching { <Theater on.close={@is_watching = false}/> }
  if @is_exporting { <ExportDialog on.close={@is_exporting = false}/> }
}
