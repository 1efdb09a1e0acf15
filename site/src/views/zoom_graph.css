.graph svg { display: block; width: 100%; height: 68px; border-radius: 4px; background: var(--well) }
rect { fill: var(--soft); opacity: 0.22 }
line { stroke: var(--soft); stroke-dasharray: 3 4; opacity: 0.7; vector-effect: non-scaling-stroke }
polyline { fill: none; stroke: var(--version); stroke-width: 1.75; stroke-linejoin: round; vector-effect: non-scaling-stroke }
p { margin: 3px 0 -6px 6px; font-size: 11px; color: var(--muted-foreground) }
b { color: var(--version) }
