.eyepiece { position: relative; display: grid; grid-template-columns: minmax(0, 1fr); gap: 0.4rem; align-content: start; scroll-margin-top: 5rem }
.looking-back :global(.sky) { outline: 2px dashed var(--muted-foreground); outline-offset: -2px }
.to-latest { position: absolute; top: -0.9rem; left: 50%; translate: -50% }
