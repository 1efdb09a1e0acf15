.export { width: min(46rem, 96vw); max-width: none }
.values { min-width: 0; margin: 0; padding: 0 }
