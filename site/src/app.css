.app {
  display: grid; height: 100dvh; min-height: 640px;
  grid-template:
    "bar bar" auto
    "stage previews" auto
    "stage panel" minmax(0, 1fr)
    "time warnings" auto
    / minmax(0, 1fr) clamp(380px, 32vw, 560px);
  gap: 1px; background: var(--border);
}
.app > :is(header, div, section) { min-width: 0; background: var(--panel) }

.top-bar { grid-area: bar; display: flex; flex-wrap: wrap; align-items: center; justify-content: space-between; gap: 4px; padding: 6px 14px }
.stage-area { grid-area: stage; position: relative; display: flex; flex-direction: column; border-radius: 0 }
.stage-area.dropping { z-index: 1; outline: 2px dashed var(--wide) }
.preview-area { grid-area: previews }
.panel-area { grid-area: panel; overflow: auto }

/* A subject's name can run past the timeline's end, and mustn't widen the page. */
.time-area { grid-area: time; overflow-x: clip }

/* The list scrolls, so that a new warning can't resize the stage in the middle of a drag. */
.warning-area { grid-area: warnings; contain: size; padding: 8px 14px; overflow: auto }

@media (max-width: 860px) {
  .app { height: auto; grid-template: "bar" "previews" "stage" "time" "panel" "warnings" / minmax(0, 1fr) }
  .warning-area { contain: none; min-height: 10rem }
}
