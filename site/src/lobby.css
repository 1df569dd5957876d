.lobby { display: grid; gap: 1rem; grid-template-columns: minmax(0, 1fr) }

@media (min-width: 56rem) {
  .lobby { grid-template: auto 1fr / minmax(0, 3fr) minmax(0, 2.3fr) }
  .instrument { grid-row: span 2; align-self: start }
}

h2 small { font-weight: 400 }
.list > li { align-items: center }
.list .segmented { flex: none }
.list .segmented button { min-width: 2rem }
.primary { width: 100% }

/* On a phone, the host's controls leave no room for a name beside them. */
@media (max-width: 30rem) {
  .list > li:has(.segmented) { flex-wrap: wrap; row-gap: 0.3rem }
  .list > li:has(.segmented) > :first-child { flex-basis: 100% }
  .list .segmented { margin-inline-start: auto }
}

.difficulty { display: grid; grid-template-columns: repeat(3, 1fr); width: 100% }
.difficulty button { flex-direction: column; gap: 0; height: auto; padding: 0.4rem }
.difficulty small { font-weight: 400; opacity: 0.75 }

.terms { display: flex; justify-content: space-around; gap: 0.5rem; margin: 0; text-align: center }
.terms dt { color: var(--muted-foreground); font-size: 0.8rem }
.terms dd { margin: 0; font-size: 1.5rem; font-weight: 600 }
