.welcome { display: grid; gap: 2.5rem 4rem; align-items: center; align-content: center; max-width: 66rem; min-height: 100dvh; margin-inline: auto; padding: 2rem 1.25rem }
@media (min-width: 52rem) { .welcome { grid-template-columns: minmax(0, 26rem) minmax(0, 1fr) } }

.pitch { display: grid; gap: 1.25rem }
h1 { font-size: clamp(2rem, 4vw, 2.6rem); letter-spacing: -0.03em }
em { color: var(--primary-text); font-style: normal }
hgroup p { margin-top: 0.5rem; font-size: 1.05rem }
.pitch :global(.sign-in) { max-width: none }
.rules { grid-column: 1 / -1 }
