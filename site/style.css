@import "stet/look";

/* The gold of a telescope's mirrors. It's always night here, so index.html asks for the dark look. */
@palette { color: #f2b93b; gray: cool }

.account { display: flex; gap: 0.5rem; align-items: center; color: inherit; text-decoration: none }

.sign-in { width: 100%; max-width: 24rem; margin-inline: auto }
.signed-out { visibility: hidden }
.sign-in-again { width: 26rem; border: 0; background: none; box-shadow: none }
.sign-in-again[open] { display: grid; gap: 1rem }
.sign-in-again > .row { order: -1 }
.sign-in-again::backdrop { background: var(--background) }
fieldset[name=code] { display: contents }
