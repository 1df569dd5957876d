.warnings { display: grid; gap: 0.5rem; font-size: 0.85rem }

/* With nothing to say it takes no room, but stays, so that a screen reader hears the next warning. */
.warnings:not(:has(*)) { position: absolute }

/* Many clashes would otherwise push the notes and the talk's box far down the page. */
.clashes { display: grid; gap: 0.25rem; max-height: 7rem; overflow-y: auto }

p { margin: 0 }
button { margin-top: 0.4rem }
