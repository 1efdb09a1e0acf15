.graph { position: relative; border-radius: 4px; overflow: hidden; background: var(--well) }
svg { display: block; width: 100%; height: 76px }
rect { fill: var(--soft); opacity: 0.22 }
line { stroke: var(--soft); stroke-dasharray: 3 4; opacity: 0.7; vector-effect: non-scaling-stroke }
polyline { fill: none; stroke: var(--version); stroke-width: 1.75; stroke-linejoin: round; vector-effect: non-scaling-stroke }
p { position: absolute; top: 3px; left: 8px; margin: 0; font-size: 11px; color: var(--muted-foreground) }
b { color: var(--version) }
