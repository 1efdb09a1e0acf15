/* These shares give a 16:9 and a 9:16 screen the same height. */
.previews { display: grid; grid-template-columns: minmax(0, 256fr) minmax(0, 81fr); gap: 10px; padding: 12px 14px 8px }
.preview { position: relative; margin: 0 }
.screen { display: block; width: 100%; height: auto; border-radius: 4px; box-shadow: 0 0 0 1.5px var(--version) }
.is-wide .screen { aspect-ratio: 16 / 9 }
.is-tall .screen { aspect-ratio: 9 / 16 }

figcaption { margin-top: 6px; font-size: 11px; line-height: 1.35; color: var(--muted-foreground); white-space: nowrap }
figcaption b { color: var(--version) }
figcaption span:last-child { display: block }

.soft-mark {
  position: absolute; top: 5px; left: 5px; padding: 0 6px; border-radius: 3px;
  font-size: 11px; font-weight: 600; color: var(--ink); background: var(--soft);
}

/* The light edge shows where the band begins, even on a picture that's too dark to shade. */
.band { fill: var(--ink); fill-opacity: 0.3; stroke: var(--version); vector-effect: non-scaling-stroke }

.block { fill: var(--subject-line); opacity: 0.16 }
text { fill: var(--subject-line); font-weight: 600; text-anchor: middle; dominant-baseline: central; text-rendering: geometricPrecision }
