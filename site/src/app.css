main {
  display: grid;
  grid-template-columns: minmax(0, 1fr) 22rem;
  grid-template-rows: auto 1fr;
  align-items: start;
  gap: 0.6rem 1.2rem;
  max-width: 110rem;
  margin-inline: auto;
  padding: 0.6rem 1rem 1rem;
}

main > :global(section) { grid-column: 1 }
.unread { margin: 0.6rem 1rem 0 }
.floor { position: relative }
aside { --gap: 0.5rem; grid-area: 1 / 2 / span 2 }

@media (width < 60rem) {
  main { grid-template-columns: minmax(0, 1fr); grid-template-rows: none }
  aside { grid-area: auto }

  /* This leaves the zoom buttons a strip of their own. */
  .floor :global(#hall) { margin-bottom: 2.6rem }
}
