ul { display: grid; gap: 6px; margin: 4px 0 0; padding: 0; list-style: none; outline: none }
li { display: flex; align-items: center; gap: 8px; margin: 0; padding-right: 8px; border-radius: var(--radius); background: rgb(255 133 119 / 0.11) }
li:hover { background: rgb(255 133 119 / 0.17) }
.message { display: block; flex: 1; min-width: 0; padding: 7px 0 7px 10px; text-align: start; background: none; overflow-wrap: anywhere }
b { color: var(--version) }
small { display: block; font-size: 12px; color: var(--muted-foreground) }
.hopeless { width: 5rem; text-align: end }
.all-clear { display: flex; align-items: center; gap: 10px; margin: 4px 0 0; color: #8fdcae }
