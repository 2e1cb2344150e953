.summary { max-width: none }
.retests { margin: 0; padding: 0; list-style: none; outline: 0 }

li {
  display: flex;
  flex-wrap: wrap;
  align-items: center;
  justify-content: end;
  gap: 0.5rem 0.9rem;
  margin: 0;
  padding-block: 0.7rem;
  border-top: 1px solid var(--border);
}

.points { flex: none; width: 2.5rem }
.points b { font-size: 1.15rem; font-variant-numeric: tabular-nums }
.points i { display: block; height: 4px; border-radius: 2px; background: var(--primary-text) }

.what { flex: 1 1 14rem; min-width: 0; overflow-wrap: anywhere }
.what h3 { margin: 0 0 0.15rem; font-size: 0.9rem; font-weight: 700 }
.what h3 a { color: inherit; font-weight: 500; text-decoration: none }
.what h3 a:hover { text-decoration: underline }
.what p { margin: 0; color: var(--muted-foreground); font-size: 0.8125rem }
.what p b { color: var(--tone); font-weight: 550 }
