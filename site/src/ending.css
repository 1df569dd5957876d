.ending { display: grid; gap: 0.6rem }
.ending p { margin: 0 }
.ending button { height: auto; padding-block: 0.4rem; white-space: normal }
.verdict { font-size: 1.6rem; font-weight: 700; letter-spacing: -0.02em }
.won { border-color: var(--primary); background: radial-gradient(circle at 100% 0, #f2b93b40, var(--card) 70%) }
.won .verdict { color: var(--primary-text) }

.trail polyline { fill: none; stroke: var(--seat); stroke-width: 2; stroke-linecap: round; stroke-linejoin: round; opacity: 0.85 }
.trail circle { fill: var(--seat) }
.tie { stroke: var(--seat); stroke-width: 1 }

.starburst { animation: burst 1.4s ease-out }
.starburst path { fill: var(--starlight); opacity: 0.75 }
@keyframes burst { from { scale: 0 } }
@media (prefers-reduced-motion: reduce) { .starburst { animation: none } }
