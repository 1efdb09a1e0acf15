:global(.file-menu) { --popover-width: 12rem; padding: 4px }
:global(.file-menu button) { width: 100%; margin: 0; justify-content: start }
