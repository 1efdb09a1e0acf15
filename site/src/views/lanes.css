#lanes { position: relative; margin: 0 26px 12px 18px; cursor: col-resize; user-select: none; touch-action: pan-y }

.ruler { position: relative; height: 22px; font-size: 11px; color: var(--muted-foreground) }
.ruler span { position: absolute; bottom: 2px; padding-left: 4px; border-left: 1px solid #4a4f5c; white-space: nowrap }

.keyframes { position: relative; height: 50px; background: linear-gradient(#4a4f5c 0 0) 0 17px / 100% 2px no-repeat }
.marker {
  position: absolute; top: 5px; display: flex; width: max(var(--hold), 24px); height: 26px;
  border-radius: 5px; background: #454b5c; box-shadow: 0 0 0 1px var(--panel);
}
.marker:hover { background: #565d72 }
.marker.current { z-index: 1; color: var(--ink); background: var(--wide) }
.marker button {
  flex: 1; min-width: 0; min-height: 0; padding: 0; font-size: 12px; font-weight: 700; text-align: center;
  color: inherit; background: none; cursor: grab;
}
.hold-end { width: 8px; border-radius: 0 5px 5px 0; background: rgb(0 0 0 / 0.25); cursor: ew-resize }
.held-name {
  position: absolute; top: 100%; max-width: 6rem; overflow: hidden; padding: 1px 3px 0; font-size: 11px;
  text-overflow: ellipsis; white-space: nowrap; color: var(--subject); background: var(--panel); pointer-events: none;
}

/* Its top edge is above the markers, which can cover all of a short move. */
.fast-mark {
  position: absolute; top: 0; min-width: 4px; height: 31px; border-top: 3px solid var(--soft);
  background: repeating-linear-gradient(120deg, rgb(255 133 119 / 0.35) 0 3px, transparent 3px 8px);
}

.playhead { position: absolute; inset-block: 0; z-index: 2; width: 2px; margin-left: -1px; background: white; pointer-events: none }
.playhead::before { content: ""; position: absolute; left: -5px; border: 6px solid transparent; border-top: 7px solid white }

@media (max-width: 860px) {
  .ruler span:nth-child(even) { display: none }
}
