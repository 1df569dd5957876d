.telescope { display: block; width: 100%; max-width: 17rem; margin-inline: auto }
polygon { fill: #ffffff08; stroke: #ffffff24; transition: fill 0.3s }
polygon.held { fill: var(--seat); stroke: none }
text { fill: var(--night); font-size: 26px; font-weight: 700; text-anchor: middle; dominant-baseline: central }
circle { fill: var(--starlight); filter: drop-shadow(0 0 8px var(--starlight)) }

.mirrors { display: inline-flex; gap: 0.15rem }

.mirror {
  display: inline-grid;
  place-items: center;
  flex: none;
  width: 1.85em;
  height: 1.6em;
  clip-path: var(--hexagon);
  background: var(--seat);
  color: var(--night);
  font-size: 0.9em;
  font-weight: 700;
  line-height: 1;
}

.mirror-tag text { font-size: 10px }
