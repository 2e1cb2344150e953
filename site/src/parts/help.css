.help { width: min(38rem, 100vw - 2rem); max-width: none }
h2 { outline: 0 }
.meanings { display: grid; grid-template-columns: auto 1fr; align-items: center; gap: 0.5rem 1rem; margin: 0 }
.meanings :is(dt, dd) { display: flex; margin: 0 }
ul { margin: 0 }
li + li { margin-top: 0.3rem }
