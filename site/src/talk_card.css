.talk { display: flex; flex-direction: column; gap: 0.6rem; min-height: 15rem }
@media (max-width: 47.99rem) { .talk { min-height: 22rem } }

/* The log takes the room that's left, and never makes its card taller. */
.log { flex: 1 1 0; min-height: 0; overflow-y: auto; contain: size }
.log p { margin: 0 0 0.35rem }

/* In a box of its own, no name can change the order in which its message is drawn. */
.log b { display: inline-block; color: var(--seat, var(--muted-foreground)) }

h3 { display: flex; gap: 0.5rem; align-items: center; margin: 0.5rem 0 0.25rem; color: var(--muted-foreground); font-size: 0.75rem; font-weight: 500 }
h3::after { content: ""; flex: 1; border-top: 1px solid var(--border) }
