.outcome { --gap: 0.4rem; padding: 0.7rem 0.9rem; border-radius: var(--radius); background: var(--selected) }
.outcome p { margin: 0; overflow-wrap: anywhere }
