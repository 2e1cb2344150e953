.offers { display: grid; gap: 0.4rem; max-height: 9rem; overflow-y: auto; padding: 2px }
.offers small { display: inline; color: var(--muted-foreground) }
