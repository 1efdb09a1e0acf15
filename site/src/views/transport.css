.transport { --gap: 4px; padding: 8px 14px }
.play { border-radius: 50%; color: var(--ink); background: var(--foreground) }
.clock { min-width: 9.5rem; margin: 0 8px; white-space: nowrap }
.clock b { font-size: 1.1rem; margin-right: 4px }
.pushing { margin: 0; font-size: 12px }
