ol { margin: 0; padding: 0; list-style: none; color: var(--muted-foreground); font-size: 0.85rem }
li { display: flex; align-items: center; gap: 0.5rem; margin: 0; padding-block: 0.1rem; white-space: nowrap }
li::before { width: 1rem; color: var(--tone); text-align: center; content: "○" }
small { margin-left: auto }
progress { flex: 1; min-width: 0 }

.done::before { color: var(--success); content: "✓" }
.waived::before { color: inherit; content: "–" }
.failed { color: var(--destructive) }
.failed::before { content: "✕" }
[aria-current="true"] { color: var(--foreground); font-weight: 600 }
[aria-current="true"]::before { content: "●" }
