.notes { display: flex; flex-direction: column; gap: 0.5rem }
/* Like the talk, the list scrolls in whatever room the picture leaves it. */
ul { flex: 1; min-height: 7rem; contain: size; margin: 0; padding: 0; overflow-y: auto; list-style: none }
ul:empty { display: none }
li { display: flex; gap: 0.25rem; align-items: start }
p { flex: 1; min-width: 0; margin: 0.2rem 0 }
p small { white-space: nowrap }

.only-you { float: inline-end; display: flex; gap: 0.25rem; align-items: center; margin-top: 0.15rem; color: var(--muted-foreground); font-size: 0.75rem; font-weight: 400 }
