.code {
  font: 600 1.5rem ui-monospace, monospace;
  letter-spacing: 0.08em;
  color: var(--primary-text);
  user-select: all;
}

.mate-buttons { flex: none; display: grid; grid-template-columns: repeat(2, 1.75rem) }
.mate-buttons button { width: 100% }
