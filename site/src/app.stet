import widgets/toasts
import widgets/tooltips
import ./views/lanes { Lanes }
import ./views/previews { Previews }
import ./views/stage { Stage }
import ./views/tool_tabs { ToolPanel, ToolTabs }
import ./views/top_bar { TopBar }
import ./views/transport { Transport }
import ./views/warnings { Warnings }

view Page() {
  <main class="app dark">
    <header class="top-bar"><TopBar/></header>
    <div class="stage-area"><ToolTabs/><Stage/></div>
    <div class="preview-area"><Previews/></div>
    <div class="panel-area"><ToolPanel/></div>
    <section class="time-area" aria-label="Timeline"><Transport/><Lanes/></section>
    <section class="warning-area" aria-label="Warnings"><Warnings/></section>
    <toasts.ToastList/>
    <tooltips.Tooltips/>
  </main>
}
