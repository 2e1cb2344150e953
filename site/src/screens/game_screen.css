.settings { --gap: 1.25rem; align-items: start }
.settings > section { --gap: 0.8rem }
h2:not(:first-child) { margin-top: 0.75rem }
.platform-list { display: grid; gap: 0.5rem; margin: 0; padding: 0; list-style: none; outline: 0 }
.line { display: flex; flex-direction: row; align-items: center; gap: 0.5rem; margin: 0; max-width: none }
.line input { flex: 1; min-width: 0 }
.own-name { --gap: 0.3rem }
