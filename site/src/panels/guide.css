details { padding-inline: 0.5rem; color: var(--muted-foreground); font-size: 0.8rem }
summary, b { color: var(--foreground) }
ul { display: grid; gap: 0.3rem; margin: 0; padding: 0; list-style: none }
li { margin: 0 }
