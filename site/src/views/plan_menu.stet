import icons { Icon }
import json
import uploads
import widgets/menus
import widgets/toasts
import ../rules/plan { Plan }
import ../rules/sample
import ../state/editor
import ../state/playback
import ./new_plan { NewPlanDialog }

fn show(opened: Plan) {
  editor.change(it => it = opened)
  playback.seek(0)
  toasts.show("Opened. Undo brings back the plan that you had.")
}

action open(file: File) {
  queue if running

  text = await Files.read_text(file) else ""
  match json.try_decode<Plan>(text) {
    some(opened) => show(opened)
    none => toasts.show("That file isn't a plan, or it has been damaged.", kind: :error)
  }
}

fn save() {
  Files.download(Files.from_bytes("plan.json", "application/json", json.encode(editor.plan)))
  if editor.plan.backdrop is :picture(_) {
    toasts.show("The file has the plan, but not its picture.")
  }
}

pub view PlanMenu() {
  var is_starting = false

  <button class="ghost" on.click={@is_starting = true}>"New"</button>
  <menus.Popover class="ghost" popup_label="File" popup_class="file-menu">
    view label() { "File" }
    <uploads.FileButton
      class="ghost"
      accept=".json"
      multiple={false}
      on.files={
        for file in value { open(file) }
        menus.close_popover()
      }
    >
      <Icon name={icons.folder_open}/>"Open a plan"
    </uploads.FileButton>
    <button
      class="ghost"
      on.click={
        save()
        menus.close_popover()
      }
    >
      <Icon name={icons.save}/>"Save this plan"
    </button>
    <button
      class="ghost"
      on.click={
        show(sample.harbor())
        menus.close_popover()
      }
    >
      <Icon name={icons.sailboat}/>"Open the sample"
    </button>
  </menus.Popover>
  if @is_starting { <NewPlanDialog on.close={@is_starting = false}/> }
}
