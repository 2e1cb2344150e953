/* The preview scrolls by itself, so that the buttons stay in sight however long it is. */
.merge[open] { display: flex; flex-direction: column; gap: 1rem; width: min(36rem, 100vw - 2rem); max-width: none }
.sections { --gap: 1.1rem; min-height: 0; overflow-y: auto; overflow-wrap: anywhere }
.sections:empty { display: none }
h2, p, ul, li, dl, dd, footer { margin: 0 }
h2 { outline: 0 }
section { display: grid; gap: 0.4rem }
ul { padding: 0; list-style: none }
li { padding-block: 0.45rem; border-top: 1px solid var(--border) }
dl { display: grid; grid-template-columns: 5rem 1fr; align-items: baseline; gap: 0.2rem 0.75rem; margin-top: 0.25rem }
dt { color: var(--muted-foreground); font-weight: 400 }
dd { white-space: pre-line }
footer { display: flex; justify-content: end; gap: 0.5rem }
