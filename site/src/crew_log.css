.crew-log { display: grid; grid-template-columns: minmax(0, 1fr); gap: 0.5rem; align-content: start }
.legend { display: flex; gap: 0.25rem; align-items: center; color: var(--muted-foreground) }

/* Every seat's column is in view, even with six long names on a phone. */
.crew-log :global(table) { width: 100%; table-layout: fixed }
.crew-log :global(:is(th, td)) { height: auto; padding: 0.3rem 0.15rem; overflow: hidden; text-align: center; text-overflow: ellipsis }
.crew-log :global(th:first-child) { width: 3.2rem }

.entry { color: var(--muted-foreground); white-space: normal; overflow-wrap: normal }
.entry b { color: var(--seat); font-weight: 500 }
.entry :global(svg) { display: inline; width: 0.85em; height: 0.85em }

@media (max-width: 47.99rem) { .crew-log :global(table) { font-size: 0.75rem } }
