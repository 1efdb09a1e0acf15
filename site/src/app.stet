import ./views/previews { Previews }
import ./views/stage { Stage }
import ./views/transport { Transport }

view Page() {
  <main class="app dark">
    <header class="top-bar"><h1>"Pan and Zoom Planner"</h1></header>
    <div class="stage-area"><Stage/></div>
    <div class="preview-area"><Previews/></div>
    <section class="time-area" aria-label="Timeline"><Transport/></section>
  </main>
}
