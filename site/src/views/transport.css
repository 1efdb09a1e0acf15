.transport { --gap: 4px; padding: 8px 14px }
.play { border-radius: 50%; color: var(--ink); background: var(--foreground) }
.clock { min-width: 9.5rem; margin: 0 8px; white-space: nowrap }
.clock b { font-size: 1.1rem; margin-right: 4px }

/* Pushing lengthens the settings' text, which mustn't add a row in the middle of a drag. */
.transport .end { flex-wrap: nowrap }
.pushing { margin: 0; font-size: 12px; line-height: 1 }
