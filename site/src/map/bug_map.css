.bug-map { display: flex; min-width: 0 }

/* These rows are tall, so "retired" goes under a line's name, and takes no room from the map. */
.bug-map :global(.line-names li) { flex-direction: column; align-items: end; justify-content: center }

.viewport { position: relative; flex: 1; min-width: 0 }
.scroller { container-type: scroll-state; overflow-x: auto; scroll-padding: 6rem; padding-bottom: 0.9rem }
.sheet { position: relative }
svg { display: block; max-width: none }

/* The map fades out at a side where there's more of it. */
.edge { position: absolute; inset-block: 0; z-index: 2; display: flex; align-items: start; width: 2.5rem; padding: 2px; pointer-events: none }
.edge.earlier { left: 0; background: linear-gradient(to right, var(--card), transparent) }
.edge.later { right: 0; justify-content: end; background: linear-gradient(to left, var(--card), transparent) }
.edge button { border-radius: 50%; background: var(--selected); color: var(--primary-text); box-shadow: 0 0 0 1.5px; pointer-events: auto }

/* A browser that can't tell keeps both edges. */
@container not scroll-state(scrollable: left) { .edge.earlier { visibility: hidden } }
@container not scroll-state(scrollable: right) { .edge.later { visibility: hidden } }

path { fill: none }
path.casing { stroke: var(--card); stroke-width: 11 }

path[data-mark] {
  stroke: color-mix(in oklab, var(--glow, var(--tone)) 70%, var(--card));
  stroke-width: 5;
  transition: stroke 0.3s;
}

/* A stop is placed by the middle of its mark, and its name hangs below that. */
.stop {
  --mark-size: 2.25rem;
  position: absolute;
  display: grid;
  justify-items: center;
  gap: 5px;
  width: 5.5rem;
  padding: 0;
  translate: -50% calc(var(--mark-size) / -2);
  background: none;
  cursor: pointer;
}

.stop :global(.mark) { border-width: 2px }
.stop:hover :global(.mark) { box-shadow: 0 0 0 5px var(--accent) }
.stop[aria-pressed="true"] :global(.mark) { box-shadow: 0 0 0 3px var(--card), 0 0 0 5.5px var(--foreground) }
.stop :global(.pips) { margin-top: 7px }

.name {
  overflow: hidden;
  max-width: 100%;
  font-size: 0.78rem;
  font-weight: 550;
  line-height: 1.2;
  text-overflow: ellipsis;
  white-space: nowrap;
}

.stop[aria-pressed="true"] .name { font-weight: 750 }

.tag {
  position: absolute;
  top: -0.7rem;
  left: calc(50% + 0.45rem);
  z-index: 1;
  padding: 0.1rem 0.35rem;
  border: 1.5px solid var(--presumed-fixed);
  border-radius: 0.4rem;
  background: var(--presumed-fixed);
  color: var(--card);
  font-size: 0.68rem;
  font-weight: 700;
  line-height: 1;
}

.tag.copy { background: var(--card); color: var(--presumed-fixed) }

.suggested::before {
  content: "";
  position: absolute;
  top: -0.55rem;
  width: calc(var(--mark-size) + 1.1rem);
  aspect-ratio: 1;
  border: 2.5px solid var(--primary-text);
  border-radius: 50%;
}

@media (prefers-reduced-motion: no-preference) {
  .suggested::before { animation: beckon 1.2s ease-in-out infinite alternate }
}

@keyframes beckon { to { scale: 1.12; opacity: 0.35 } }
