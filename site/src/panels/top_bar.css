header {
  display: flex;
  flex-wrap: wrap;
  align-items: center;
  gap: 0.5rem 1.25rem;
  padding: 0.6rem 1rem;
  border-bottom: 1px solid var(--border);
  background: var(--sidebar);
}

h1, p { margin: 0 }
h1 { display: flex; align-items: center; gap: 0.4rem; font-size: 1.1rem; color: var(--safety-yellow) }

.now { display: flex; align-items: baseline; gap: 0.5rem; min-width: 13.5rem; font-variant-numeric: tabular-nums }
.now strong { font-size: 1.1rem }
.run { min-width: 5.5rem }
.tools { --gap: 0.2rem; margin-left: auto }

@media (width >= 60rem) {
  header { position: sticky; top: 0; z-index: 2 }
}
