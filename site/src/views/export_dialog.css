.export { width: min(56rem, 96vw); max-width: none }
.values { min-width: 0; margin: 0; padding: 0 }
