.basics { display: grid; grid-template-columns: repeat(auto-fit, minmax(16rem, 1fr)); gap: 0.9rem 2rem; margin: 0; padding: 0; list-style: none; counter-reset: step }
.basics li { position: relative; margin: 0; padding-inline-start: 2.5rem; counter-increment: step }

.basics li::before {
  content: counter(step);
  position: absolute;
  inset-inline-start: 0;
  display: grid;
  place-items: center;
  width: 1.85rem;
  height: 1.6rem;
  clip-path: var(--hexagon);
  background: var(--primary);
  color: var(--night);
  font-weight: 700;
}

h3 { margin: 0; font-size: 1rem }
p, .tips { margin: 0.2rem 0 0; color: var(--muted-foreground) }
.tips { margin: -0.5rem 0 0; padding-inline-start: 1.2rem; white-space: normal }
.tips li + li { margin-top: 0.4rem }

/* This button gets the focus, so if it were out of view the rules would open at their end. */
.primary { position: sticky; bottom: 0; width: 100%; box-shadow: 0 1rem 1rem 1.25rem var(--popover) }
