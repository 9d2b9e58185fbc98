.new-order { width: 28rem }

.fields { display: grid; grid-template-columns: 1fr 1fr; gap: 0.7rem }
.field { grid-column: 1 / -1 }
.problem { display: block }

.offer { outline: none }
.offer > div { min-height: 5.5rem }
.offer p { margin: 0 }
.terms { display: grid; gap: 0.5rem }

dl { display: flex; flex-wrap: wrap; justify-content: space-between; gap: 0.3rem 0.8rem }
dt { color: var(--muted-foreground); font-size: 0.75rem }
dd { margin: 0; font-size: 0.95rem; font-weight: 600 }
ul { padding: 0; color: var(--warning); list-style: none }
li { margin: 0 }

footer { display: flex; justify-content: end; gap: 0.5rem; margin-top: 0.8rem }
