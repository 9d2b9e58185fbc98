.job-card { --gap: 0.8rem; padding: 1rem; outline: none }
h2, .size { overflow-wrap: anywhere }

header { display: flex; flex-wrap: wrap; align-items: center; justify-content: space-between; gap: 0.2rem }
h2 { font-size: 1.05rem }
h2 b { color: var(--safety-yellow) }
.size { flex-basis: 100%; margin: 0; font-size: 0.82rem }

dl { display: flex; align-items: end; justify-content: space-between; margin: 0 }
dt { color: var(--muted-foreground); font-size: 0.75rem }
dd { margin: 0; font-weight: 600 }

.actions { display: grid; grid-template-columns: 1fr 1fr; gap: 0.4rem }
.waive-test, .cancel-order { grid-column: 1 / -1 }
.cancelled { margin: 0; font-size: 0.85rem }
