.tag { pointer-events: none }
.plan { fill: none; stroke: var(--seat); stroke-width: 2.5; stroke-linecap: round; stroke-linejoin: round }
