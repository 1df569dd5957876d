.guesses { display: grid; gap: 0.25rem; margin: 0.5rem 0 0; padding: 0; list-style: none }
li { display: flex; flex-wrap: wrap; gap: 0 0.3rem; align-items: center; min-height: 2.2rem }
p { flex: 1; margin: 0 0 0 0.2rem; font-size: 0.85rem; line-height: 1.25 }
p small { display: block }

.mounting { padding-inline: 0.45rem; color: var(--muted-foreground) }
.mounting[aria-pressed=true] { color: var(--primary-text) }

.pinning { display: flex; justify-content: space-between; align-items: center; width: 100%; padding-inline-start: 1.5rem }
.pinning small { display: flex; gap: 0.35rem; align-items: center; padding-inline-start: 0.45rem }
.pinning button { padding-inline: 0.45rem }
