.game-cards {
  display: grid;
  grid-template-columns: repeat(auto-fill, minmax(16rem, 1fr));
  gap: 1rem;
  padding: 0;
  list-style: none;
}

.game-card { position: relative; display: grid; grid-template-rows: auto 1fr auto; gap: 0.5rem; margin: 0 }
.game-card h3, .game-card p { margin: 0 }
.game-card:hover { border-color: var(--primary) }

/* The title's link covers the whole card. */
.game-card a { color: inherit; text-decoration: none }
.game-card a::after { content: ""; position: absolute; inset: 0 }
