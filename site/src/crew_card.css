.crew-card { display: grid; gap: 0.5rem; align-content: start }
p { margin: 0 }

.crew { display: grid; grid-template-columns: minmax(0, 1fr); margin: 0; padding: 0; list-style: none }
.crew li { display: flex; gap: 0.4rem; align-items: center; min-height: 1.9rem }
.who { flex: 1; display: flex; flex-wrap: wrap; column-gap: 0.4rem; min-width: 0; padding-block: 0.25rem; line-height: 1.15 }
.who small { color: var(--primary-text); font-size: 0.7rem }
.who .sharing { color: var(--brighter); font-size: 0.7rem }
.who b { width: 100%; overflow: hidden; font-weight: 500; text-overflow: ellipsis; white-space: nowrap }
.status { flex: none; width: 4.2rem; font-size: 0.8rem }

.sharing-switch { display: grid; gap: 0.15rem; padding-top: 0.5rem; border-top: 1px solid var(--border) }
