.nudge-card { display: grid; gap: 0.75rem }
p { margin: 0 }

.pickers { display: flex; justify-content: space-evenly; align-items: center }
.own-mirrors { display: grid; gap: 0.3rem }
.own-mirrors button { padding: 0.25rem 0.5rem; border: 2px solid transparent; border-radius: var(--radius); font-size: 1.3rem; line-height: 0 }
.own-mirrors [aria-pressed=true] { border-color: var(--foreground); background: none }

.pad { display: grid; grid-template: repeat(3, 2.75rem) / repeat(3, 2.75rem); gap: 0.15rem }
.pad button { width: 100%; height: 100% }
.pad [aria-pressed=true] { background: var(--primary); color: var(--primary-foreground) }
.way-up { grid-area: 1 / 2 }
.way-left { grid-area: 2 / 1 }
.way-right { grid-area: 2 / 3 }
.way-down { grid-area: 3 / 2 }
