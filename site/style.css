@import "stet/look";

@palette { color: #f2b632; gray: cool }

:root {
  --spacing: 3.5px;
  --safety-yellow: #f2b632;
}

/* A stage has the same color wherever it's shown, and so does its bay. */
.tone-rolling { --tone: #6fcf9b }
.tone-welding { --tone: #f59e5b }
.tone-repair { --tone: #ff6b5e }
.tone-inspection { --tone: #c49bf5 }
.tone-polishing { --tone: #e8df9a }
.tone-water_test { --tone: #5cb8f5 }
.tone-parking, .tone-finished { --tone: #a9b6c3 }

/* Sparks fly only while time passes. */
.is-running { --work-state: running }

/* A box for something that needs the foreman's attention. */
.notice {
  padding: 0.6rem 0.75rem;
  border: 1px solid color-mix(in srgb, var(--ink) 40%, transparent);
  border-radius: var(--radius);
  background: color-mix(in srgb, var(--ink) 10%, var(--card));
  font-size: 0.85rem;
}
section.notice { display: grid; gap: 0.5rem }
.notice > * { margin: 0 }
.notice h3 { color: var(--ink); font-size: 0.9rem }
.is-warning { --ink: var(--warning) }
.is-good { --ink: var(--success) }
.is-bad { --ink: var(--destructive) }
