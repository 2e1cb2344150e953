.scroller { position: relative; overflow-x: auto; margin-inline: -1.25rem }


.matrix { display: table; width: 100%; border-collapse: separate; border-spacing: 0 }
.matrix :is(td, th) { height: auto; padding: 0; border: 0; vertical-align: middle; background: var(--card) }
.matrix tbody :is(td, th) { border-top: 1px solid var(--border) }
.matrix tbody tr:hover :is(td, th) { background: var(--muted) }

.matrix .lead {
  position: sticky;
  left: 0;
  z-index: 1;
  width: 100%;
  min-width: 15rem;
  padding: 0 0.5rem 0 1.25rem;
  white-space: normal;
}

.matrix tbody .lead { padding-block: 0.5rem }
.lead a { display: block; color: var(--foreground); font-weight: 550; text-decoration: none; overflow-wrap: anywhere }
.lead a:hover { text-decoration: underline }
.lead small { color: var(--muted-foreground); font-weight: 400 }

.matrix .build { min-width: var(--column); max-width: var(--column); padding-block: 0.2rem 0.5rem; vertical-align: top }

.build a {
  display: block;
  overflow: hidden;
  margin-inline: 1px;
  padding: 0.2rem 1px;
  border-radius: 0.4rem;
  color: var(--tone);
  font-size: 0.72rem;
  font-weight: 600;
  line-height: 1.2;
  text-align: center;
  text-decoration: none;
  white-space: normal;
  overflow-wrap: anywhere;
}

.build a:hover, .build[data-stage="candidate"] a { background: color-mix(in oklab, var(--tone) 14%, var(--card)) }

.cell { display: grid; justify-items: center; gap: 4px; padding: 0.5rem 2px; border-radius: 0.5rem }
.cell:hover { background: var(--selected) }

@media (max-width: 40rem) {
  .matrix .lead { min-width: 9.5rem; font-size: 0.8125rem }
}
