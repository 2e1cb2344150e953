.origin { max-width: none; overflow-wrap: anywhere }

.verdict {
  --mark-size: 3rem;
  display: flex;
  align-items: center;
  gap: 1rem;
  padding: 1rem 1.25rem;
  border: 1px solid color-mix(in oklab, var(--tone) 35%, var(--card));
  border-radius: calc(var(--radius) * 1.4);
  background: color-mix(in oklab, var(--tone) 9%, var(--card));
}

.verdict h2 { margin: 0; color: var(--tone); font-size: 1.35rem }
.verdict p { max-width: none; margin: 0 }

.build-layout {
  display: grid;
  grid-template-columns: minmax(0, 2fr) minmax(0, 3fr);
  align-items: start;
  gap: 1.25rem;
}

@media (max-width: 62rem) {
  .build-layout { grid-template-columns: minmax(0, 1fr) }
}

.list-title { margin-top: 0.75rem }
.blocker { display: grid; gap: 0.7rem; padding-top: 1rem; border-top: 1px solid var(--border) }
.blocker :is(h3, h4) { margin: 0; font-size: 1rem; overflow-wrap: anywhere }
.blocker :is(h3, h4) a { color: inherit }
.blocker dl { display: grid; grid-template-columns: auto 1fr; align-items: center; gap: 0.3rem 1.25rem; margin: 0 }
.blocker dl > div { display: contents }
.blocker dt { color: var(--muted-foreground) }
.blocker dd { display: flex; margin: 0 }
