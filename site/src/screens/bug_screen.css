.details { white-space: pre-line; overflow-wrap: anywhere }
.state { color: var(--foreground); font-weight: 550 }

.bug-layout {
  display: grid;
  grid-template-columns: minmax(0, 1fr) 25rem;
  align-items: start;
  gap: 1.25rem;
}

.bug-layout > :global(.inspector) { grid-area: 1 / 2 / span 2 }

/* The map may be much taller than the window, so the picked build's buttons stay beside it. */
@media screen and (width > 62rem) {
  .bug-layout > :global(.inspector) {
    position: sticky;
    top: calc(var(--look-bars) + 0.5rem);
    max-height: calc(100dvh - var(--look-bars) - 1rem);
    display: flex;
    flex-direction: column;
    overflow-y: auto;
  }

  /* A long list scrolls under the build's name. The padding leaves room for a focus ring. */
  .bug-layout :global(#platforms) { min-height: 6rem; margin-inline: -0.3rem; padding-inline: 0.3rem; overflow-y: auto }
}

@media (max-width: 62rem) {
  .bug-layout { grid-template-columns: minmax(0, 1fr) }
  .bug-layout > :global(.inspector) { grid-area: auto }
}

.suggestion {
  display: flex;
  flex-wrap: wrap;
  align-items: center;
  gap: 0.5rem 0.7rem;
  min-height: 3.1rem;
  padding: 0.6rem 0.8rem;
  border-radius: var(--radius);
  background: var(--selected);
}

.suggestion > :global(svg) { color: var(--primary-text); font-size: 1.2rem }
.suggestion p { flex: 1 1 14rem; max-width: none; margin: 0 }
.suggestion button { background: var(--card) }
