h2 a { color: inherit; overflow-wrap: anywhere }

.platforms { margin: 0; padding: 0; list-style: none }

.platforms li {
  display: grid;
  grid-template-columns: 1fr auto;
  align-items: center;
  gap: 0.4rem 0.75rem;
  margin: 0;
  padding-block: 0.8rem;
  border-top: 1px solid var(--border);
}

.platforms h3 { margin: 0; font-size: 0.95rem; overflow-wrap: anywhere }
.platforms li > :global(.results) { grid-column: 1 / -1 }
.platforms p { grid-column: 1 / -1; margin: 0; color: var(--muted-foreground) }
