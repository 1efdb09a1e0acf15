:global(.file-menu) { --popover-width: 12rem }
:global(.file-menu button) { width: 100%; margin: 0; justify-content: start }
