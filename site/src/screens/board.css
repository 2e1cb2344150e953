.welcome { max-width: none; color: var(--muted-foreground) }

.first-steps {
  display: grid;
  grid-template-columns: repeat(auto-fit, minmax(min(17rem, 100%), 1fr));
  gap: 1.25rem;
  padding: 0;
  list-style: none;
  counter-reset: step;
}

.first-steps li { display: grid; align-content: start; justify-items: start; gap: 0.75rem; margin: 0 }
.first-steps :is(h2, p) { margin: 0 }
.first-steps p { color: var(--muted-foreground) }

.first-steps li::before {
  content: counter(step);
  counter-increment: step;
  display: grid;
  place-items: center;
  width: 2.25rem;
  height: 2.25rem;
  border: 3px solid var(--primary-text);
  border-radius: 50%;
  color: var(--primary-text);
  font-weight: 700;
}
