.board {
  display: grid;
  gap: 1rem;
  align-content: start;
  justify-content: center;
  grid-template-columns: minmax(0, 36rem);
  padding: 1rem;
}

.board > header { grid-column: 1 / -1; display: flex; flex-wrap: wrap; gap: 0.5rem 1.5rem; align-items: center }
h1 { flex: 1 1 10rem; margin: 0; font-size: 1.4rem; overflow-wrap: anywhere }
.board :global(h2) { margin: 0; font-size: 1rem }
.board :global(.card) { padding: 0.9rem 1rem }

.score { display: flex; gap: 1.5rem; margin: 0 }
.score dt { color: var(--muted-foreground); font-size: 0.75rem }
.score dd { margin: 0; font-size: 1.1rem; font-weight: 600; font-variant-numeric: tabular-nums }
.score small { font-size: 0.8rem; font-weight: 400 }

/* The score widens when rounds are added, which mustn't move their button during a double tap. */
@media (max-width: 47.99rem) { header:has(:global(button)) .score { flex-basis: 100% } }
@media (min-width: 48rem) { header :global(button) { order: 1 } }

.controls, .company { display: flex; flex-direction: column; gap: 1rem; min-width: 0 }
.controls > :global(:last-child), .company > :global(:last-child) { flex: 1 }

.answer { grid-column: 1 / -1; display: grid; gap: 0.6rem }
.pooled { grid-column: 1 / -1; display: grid; grid-template-columns: minmax(0, 1fr); gap: 1rem; align-items: start }

/* On a phone, the crew and their talk come before one's own notes. */
@media (max-width: 47.99rem) {
  .controls, .company { display: contents }
  .controls > :global(:last-child) { order: 1 }
  .answer, .pooled { order: 2 }
}

/* The picture is as large as it can be while it and its timeline fit in the window. */
@media (min-width: 48rem) {
  .board { grid-template-columns: minmax(0, max(24rem, 100dvh - 15rem)) 19rem }
  .pooled { grid-template-columns: minmax(0, 1fr) 19rem }
  .company { grid-column: 1 / -1; display: grid; grid-template-columns: 19rem minmax(0, 1fr) }
}

@media (min-width: 68rem) {
  .board { grid-template-columns: minmax(0, max(24rem, 100dvh - 15rem)) 19rem minmax(18rem, 20rem) }
  .company { grid-column: auto; display: flex }
}
