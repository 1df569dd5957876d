.timeline { display: flex; gap: 0.25rem; align-items: center }
.timeline input { flex: 1; min-width: 0 }
.when { min-width: 7.5rem; font-variant-numeric: tabular-nums }

.changes { display: flex; flex-wrap: wrap; align-content: start; gap: 0.1rem 1rem; min-height: 2.6rem; font-size: 0.875rem }
.changes p { margin: 0; color: var(--muted-foreground) }
.changes b { color: var(--foreground) }

.key::before {
  content: "";
  display: inline-block;
  width: 0.85em;
  height: 0.85em;
  margin-inline-end: 0.4em;
  border-radius: 50%;
  vertical-align: -0.1em;
}

.dimmer::before { border: 1.5px dashed var(--dimmer) }
.brighter::before { border: 1.5px solid var(--brighter) }
