.lobby { display: grid; gap: 1rem; grid-template-columns: minmax(0, 1fr) }

@media (min-width: 56rem) {
  .lobby { grid-template: auto 1fr / minmax(0, 3fr) minmax(0, 2.3fr) }
  .instrument { grid-row: span 2; align-self: start }
}

h2 small { font-weight: 400 }
.list > li { align-items: center }
.list .segmented { flex: none }
.list .segmented button { min-width: 2rem }
.primary { width: 100% }

.difficulty { display: grid; grid-template-columns: repeat(3, 1fr); width: 100% }
.difficulty button { flex-direction: column; gap: 0; height: auto; padding: 0.4rem }
.difficulty small { font-weight: 400; opacity: 0.75 }

.terms { display: flex; justify-content: space-around; gap: 0.5rem; margin: 0; text-align: center }
.terms dt { color: var(--muted-foreground); font-size: 0.8rem }
.terms dd { margin: 0; font-size: 1.5rem; font-weight: 600 }
