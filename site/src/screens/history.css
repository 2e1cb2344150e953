.history { margin: 0; padding: 0; list-style: none; outline: 0 }

.history > li {
  --mark-size: 1.5rem;
  display: flex;
  align-items: start;
  gap: 0.75rem;
  margin: 0;
  padding-block: 0.6rem;
  border-top: 1px solid var(--border);
}

.history > li > :not(dialog) { line-height: 1.5rem }
.history > li > div { flex: 1; min-width: 0; overflow-wrap: anywhere }
.history strong { font-weight: 550 }
.history p { margin: 0; color: var(--muted-foreground) }
.history > li > button { margin-block: -0.15rem }
.when { text-align: end; white-space: nowrap }
.when small { display: block; line-height: 1rem }
