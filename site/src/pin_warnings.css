.warnings { display: grid; gap: 0.5rem; font-size: 0.85rem }

/* With nothing to say it takes no room, but stays, so that a screen reader hears the next warning. */
.warnings:not(:has(*)) { position: absolute }

.clashes { display: grid; gap: 0.25rem; justify-items: start }
.clashes button { margin: 0; font-size: inherit; text-decoration: underline }

p { margin: 0 }
button { margin-top: 0.4rem }
