.results { display: flex; flex: none; gap: 0.4rem }
button :global(svg) { color: var(--tone) }
button:enabled:hover { background: color-mix(in oklab, var(--tone) 16%, var(--card)) }
