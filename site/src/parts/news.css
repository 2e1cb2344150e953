.news {
  display: grid;
  justify-items: start;
  gap: 0.5rem;
  padding: 0.6rem 0.8rem;
  border-radius: var(--radius);
  background: var(--warning-soft);
  overflow-wrap: anywhere;
}

.news p { margin: 0 }
.news button { background: var(--card) }
