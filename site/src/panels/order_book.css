.order-book { container-type: inline-size; font-size: 0.85rem }

header { display: flex; flex-wrap: wrap; align-items: baseline; gap: 0.2rem 0.8rem; margin-bottom: 0.3rem }
h2 { font-size: 1rem }
header button { align-self: center }

.legend { display: flex; flex-wrap: wrap; gap: 0 0.7rem; margin-left: auto }
.legend span::before { content: "■ "; color: var(--tone) }

.headings, .order {
  display: grid;
  grid-template-columns: 12rem 6.5rem 1fr 7.2rem 5.6rem;
  align-items: center;
  gap: 0 0.6rem;
}

.headings { padding: 0 0.4rem 0.15rem 2rem; font-size: 0.75rem }
.weeks { display: grid; grid-auto-flow: column; grid-auto-columns: minmax(0, 1fr); white-space: nowrap }

.order-book :global(ul) { gap: 0 }
.order-book :global(li) {
  gap: 0;
  min-height: 0;
  padding: 0 0.4rem 0 0;
  border: 0;
  border-top: 1px solid var(--border);
  border-radius: 0;
}
.order-book :global(li > button) { width: 2rem; height: 1.5rem; min-height: 0 }
.order-book :global(li:has(.is-selected)) { background: var(--selected) }

.order { flex: 1; min-width: 0 }
.is-shipped { color: var(--muted-foreground) }
.name { display: block; overflow: hidden; text-align: start; text-overflow: ellipsis; white-space: nowrap }
.name b { display: inline-block; width: 1.8rem }
.when { display: flex; align-items: baseline; gap: 0.4rem; white-space: nowrap }
.shift { font-weight: 700 }

.timeline {
  position: relative;
  height: 1.5rem;
  overflow: hidden;
  background: linear-gradient(to right, var(--border) 1px, transparent 1px) 0 0 / calc(100% / var(--columns));
}
.timeline span { position: absolute }
.past { inset-block: 0; border-right: 2px solid var(--safety-yellow); background: rgb(255 255 255 / 0.05) }
.span { inset-block: 0.4rem; border-radius: 2px; background: var(--tone) }
.promise { top: 50%; width: 8px; height: 8px; outline: 1.5px solid black; background: white; translate: -50% -50%; rotate: 45deg }

@container (width < 62rem) {
  .is-crowded span:nth-child(even) { visibility: hidden }
}

@container (width < 48rem) {
  .headings, .order { grid-template-columns: 1fr 7.2rem }
  .headings { display: none }
  .order { padding-top: 0.3rem }
  .when { grid-area: 1 / 2 }
  .timeline { grid-area: 3 / 1 / auto / -1 }
}
