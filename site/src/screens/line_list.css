.lines { margin: 0; padding: 0; list-style: none }

.lines li {
  display: flex;
  align-items: center;
  gap: 0.75rem;
  margin: 0;
  padding-block: 0.6rem;
  border-top: 1px solid var(--border);
}

.lines li > div { flex: 1; min-width: 0; overflow-wrap: anywhere }
.lines strong { font-weight: 550 }
.lines small { display: block }
