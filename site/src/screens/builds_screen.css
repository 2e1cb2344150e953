.builds-layout {
  display: grid;
  grid-template-columns: minmax(0, 1fr) 17rem;
  align-items: start;
  gap: 1.25rem;
}

@media (max-width: 75rem) {
  .builds-layout { grid-template-columns: minmax(0, 1fr) }
}
