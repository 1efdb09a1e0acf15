import uploads
import widgets/dialog
import widgets/toasts
import widgets/tooltips
import ./state/commands
import ./state/picture
import ./views/lanes { Lanes }
import ./views/previews { Previews }
import ./views/stage { Stage }
import ./views/tool_tabs { ToolPanel, ToolTabs }
import ./views/top_bar { TopBar }
import ./views/transport { Transport }
import ./views/typing
import ./views/warnings { Warnings }

view Page() {
  <main
    class="app dark"
    on.mount={typing.enter_before_popovers_close()}
    on.keydown={commands.press(event)}
  >
    <header class="top-bar"><TopBar/></header>
    <uploads.DropZone class="stage-area" on.files={for file in value { picture.choose(file) }}>
      <ToolTabs/>
      <Stage/>
    </uploads.DropZone>
    <div class="preview-area"><Previews/></div>
    <div class="panel-area"><ToolPanel/></div>
    <section class="time-area" aria-label="Timeline"><Transport/><Lanes/></section>
    <section class="warning-area" aria-label="Warnings"><Warnings/></section>
    <dialog.ConfirmDialog/>
    <toasts.ToastList/>
    <tooltips.Tooltips/>
  </main>
}
