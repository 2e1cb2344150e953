.mark {
  display: inline-grid;
  flex: none;
  place-items: center;
  width: var(--mark-size, 1.75rem);
  height: var(--mark-size, 1.75rem);
  border: 1.5px dashed var(--tone);
  border-radius: 50%;
  background: color-mix(in oklab, var(--glow, var(--tone)) 14%, var(--card));
  color: var(--tone);
  transition: background-color 0.3s, border-color 0.3s, color 0.3s;
}

.mark:is([data-mark="seen"], [data-mark="verified"]) {
  border-style: solid;
  background: var(--tone);
  color: var(--card);
}

.mark :global(svg) { width: 58%; height: 58%; stroke-width: 2.4 }

.mark-label {
  --mark-size: 1.35rem;
  display: inline-flex;
  align-items: center;
  gap: 0.4rem;
  color: var(--tone);
  font-weight: 550;
  white-space: nowrap;
}

/* A verdict can be too long for a phone. */
strong.mark-label { white-space: normal }

.pips { display: flex; flex-wrap: wrap; justify-content: center; gap: 2px }
.pips i { width: 7px; height: 4px; border-radius: 2px }
.pips i[data-mark] { background: var(--glow, var(--tone)) }
.pips i[data-mark^="presumed"] { opacity: 0.55 }

.legend {
  display: flex;
  flex-wrap: wrap;
  align-items: center;
  gap: 0.5rem 1.1rem;
  max-width: none;
  margin: 0;
  color: var(--muted-foreground);
  font-size: 0.8125rem;
}
