.sky {
  display: block;
  width: 100%;
  border-radius: var(--radius);
  background: radial-gradient(circle at 52% 47%, #16204a, var(--night) 72%);
  user-select: none;
}

text { text-anchor: middle; dominant-baseline: central }

.grid line { stroke: #8fa3e026 }
.grid line.axis { stroke: #8fa3e05c }
.grid text { fill: #93a0c8; font-size: 11px }
.target { fill: #f2b93b14; stroke: #f2b93b; stroke-width: 1.2 }

.light { outline: none; cursor: pointer; animation: appear 0.7s ease-out }
.light .reach { fill: transparent }
.light:hover .reach, .light:focus-visible .reach { stroke: var(--foreground) }
.light .glow { fill: url(#glow); pointer-events: none }
.light path { stroke: var(--starlight); stroke-width: 0.7; opacity: 0.55 }
.light .core { fill: var(--starlight) }
.light text { fill: var(--night); font-size: 14px; font-weight: 700 }

.dimmer, .brighter { fill: none; stroke-width: 1.5 }
.dimmer { stroke: var(--dimmer); stroke-dasharray: 3 3.3 }
.brighter { stroke: var(--brighter) }

@keyframes appear { from { opacity: 0 } }
@media (prefers-reduced-motion: reduce) { .light { animation: none } }
