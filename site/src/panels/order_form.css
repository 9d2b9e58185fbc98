/* The fields stay put as the quote comes and goes, and no accept button turns up where Close was. */
.new-order { width: 28rem; margin-top: min(8vh, 5rem); max-height: 88dvh }

.fields { display: grid; grid-template-columns: 1fr 1fr; gap: 0.2rem 0.7rem }
.fields > label { margin-bottom: 1.2rem }
.field { grid-column: 1 / -1 }
.problem { display: block; min-height: 1lh }

.offer { outline: none }
.offer > div { min-height: 5.5rem }
.offer p { margin: 0 }
.terms { display: grid; gap: 0.5rem }

dl { display: flex; flex-wrap: wrap; justify-content: space-between; gap: 0.3rem 0.8rem }
dt { color: var(--muted-foreground); font-size: 0.75rem }
dd { margin: 0; font-size: 0.95rem; font-weight: 600 }
ul { padding: 0; color: var(--warning); list-style: none }
li { margin: 0 }

footer { display: flex; justify-content: space-between; gap: 0.5rem; margin-top: 0.8rem }
