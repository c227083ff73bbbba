.loader { width: min(46rem, 100vw - 2rem); max-width: none }
p { margin: 0 }
.format { display: grid; gap: 0.5rem; margin-bottom: 1rem; color: var(--muted-foreground) }
.format p { max-width: none }
textarea { field-sizing: fixed; height: 9rem; font: 0.8rem/1.5 ui-monospace, monospace; white-space: pre }
.verdict { min-height: 1.5rem }
ul { margin: 0; padding-left: 1.2rem; overflow-wrap: anywhere }
footer { display: flex; flex-wrap: wrap; justify-content: end; gap: 0.5rem }
