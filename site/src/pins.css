.needle, .pin { pointer-events: none }
.needle { fill: var(--seat) }
.pin circle { fill: var(--seat); stroke: var(--seat); stroke-width: 1.5 }
.pin text { fill: var(--night); font-size: 14px; font-weight: 700; text-anchor: middle; dominant-baseline: central }
.backward circle { fill: var(--night) }
.backward text { fill: var(--seat) }

.pin-list { display: grid; gap: 0.5rem; align-content: start }
.pin-list p { margin: 0 }
ul { display: grid; margin: 0; padding: 0; list-style: none }
li { margin: 0 }
li button { display: flex; gap: 0.5rem; justify-content: start; align-items: center; width: 100%; padding-block: 0.25rem; font-size: 0.85rem; text-align: start }
li small { white-space: nowrap }
