.between { display: grid; gap: 10px; justify-items: center; margin: auto; padding: 24px 16px; text-align: center }
.between p { max-width: 18rem; margin: 0 }
input[type="range"] { width: 100% }
.move-speed { margin: 0; font-size: 12px }
.move-speed b { color: var(--version) }
