.line { fill: none; vector-effect: non-scaling-stroke; stroke-linecap: round }
.shade { fill: var(--well); opacity: 0.3 }
.subject { stroke: var(--subject-line); stroke-width: 1.5; stroke-dasharray: 5 4 }
.subject.selected { fill: var(--subject-line); fill-opacity: 0.15; stroke-width: 2.5; stroke-dasharray: none }

/* The route is dark with a light edge, so one or the other shows on any picture. */
.framing, .trail { stroke: var(--ink) }
.framing-edge, .trail-edge { stroke: white }
.framing { stroke-width: 1.25 }
.framing-edge { stroke-width: 3.25; opacity: 0.8 }
.trail { stroke-width: 3 }
.trail-edge { stroke-width: 5.5 }

.frame { stroke: var(--version); stroke-width: 2.5 }
.handle-edge { stroke: var(--ink); stroke-width: 12 }
.handle { stroke: white; stroke-width: 9 }

/* This box lies exactly over the stage's viewBox. */
.labels {
  position: absolute; inset: 0; margin: auto; pointer-events: none;
  width: min(100cqw, 100cqh * var(--shape)); height: min(100cqh, 100cqw / var(--shape));
}
.labels span { position: absolute; padding: 0 5px; font-size: 11px; font-weight: 600; line-height: 16px; white-space: nowrap }
.subject-name { translate: 6px -100%; border-radius: 3px 3px 0 0; color: white; background: var(--subject-line) }
.keyframe-number { translate: 5px 5px; border-radius: 3px; color: var(--ink); background: rgb(255 255 255 / 0.85) }

@container (max-width: 560px) {
  .labels span { padding: 0 3px; font-size: 9px; line-height: 12px }
  .trail { stroke-width: 2 }
  .trail-edge { stroke-width: 4 }
}
