@import "stet/look";

@palette { color: #6544d8 }

:root {
  --radius: 0.7rem;

  --seen: light-dark(#d1242f, #ff6b6b);
  --presumed-present: light-dark(#a86200, #fbb040);
  --presumed-fixed: light-dark(#0b74b8, #5cc0f5);
  --presumed-absent: light-dark(#737084, #928fa6);
  --verified: light-dark(#12814c, #3ddc97);
}

body { background: var(--sidebar) }
main.flow { display: flex; flex-direction: column; gap: 1.25rem; max-width: 82rem }
main.flow > :not(dialog) { margin-block: 0 }
h1 { letter-spacing: -0.02em; overflow-wrap: anywhere }
@media (min-width: 62rem) { .shell > header { padding-inline: max(2.5rem, (100% - 77rem) / 2) } }
.brand img { width: 1.75rem; height: 1.75rem }

/* Anything that stands for a mark or a line takes its color from --tone. */
[data-mark="seen"] { --tone: var(--seen) }
[data-mark="presumed_present"] { --tone: var(--presumed-present); --glow: #f5a623 }
[data-mark="presumed_fixed"] { --tone: var(--presumed-fixed) }
[data-mark="presumed_absent"] { --tone: var(--presumed-absent) }
[data-mark="verified"] { --tone: var(--verified) }

[data-hue="1"] { --tone: light-dark(#6544d8, #a48fff) }
[data-hue="2"] { --tone: light-dark(#b5359a, #f08bdb) }
[data-hue="3"] { --tone: light-dark(#0c7f86, #4fd1d9) }
[data-hue="4"] { --tone: light-dark(#2f5fd0, #7ea6ff) }
[data-hue="5"] { --tone: light-dark(#7c6a1e, #d6c36a) }

.panel {
  padding: 1.25rem;
  border: 1px solid var(--border);
  border-radius: calc(var(--radius) * 1.4);
  background: var(--card);
  min-width: 0;
}



.eyebrow {
  margin: 0;
  color: var(--muted-foreground);
  font-size: 0.75rem;
  font-weight: 600;
  letter-spacing: 0.06em;
  text-transform: uppercase;
}

.segmented { max-width: 100%; overflow-x: auto }

fieldset.choices { display: flex; flex-flow: row wrap; gap: 0.4rem 1.25rem }
