.line-map { display: block; max-width: none }
.guide { stroke: var(--input); stroke-dasharray: 1 4; opacity: 0.7 }
.track { fill: none; stroke: var(--tone); stroke-width: 3.5; stroke-linecap: round }
.stub { stroke-dasharray: 1 6 }

circle { fill: var(--card); stroke: var(--tone); stroke-width: 2.5 }
circle[data-stage="candidate"] { stroke-width: 3.5 }
circle[data-stage="shipped"] { fill: var(--tone) }

.line-names { margin: 0; padding: 0; list-style: none }
.line-names li { display: flex; align-items: center; justify-content: end; gap: 0.25rem; margin: 0 }

.line-names span {
  overflow: hidden;
  max-width: 9rem;
  padding: 0.1rem 0.55rem;
  border-radius: 1rem;
  background: color-mix(in oklab, var(--tone) 13%, var(--card));
  color: var(--tone);
  font-size: 0.75rem;
  font-weight: 600;
  text-overflow: ellipsis;
  white-space: nowrap;
}
