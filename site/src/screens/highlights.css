.highlights {
  display: grid;
  grid-template-columns: repeat(auto-fit, minmax(min(19rem, 100%), 1fr));
  gap: 1.25rem;
}

a {
  display: grid;
  align-content: start;
  gap: 0.5rem;
  color: inherit;
  text-decoration: none;
  overflow-wrap: anywhere;
  transition: box-shadow 0.15s;
}

a:hover { box-shadow: 0 6px 20px -8px #1b124066, 0 0 0 1px var(--ring) }
h2 { margin: 0; font-size: 1.4rem; letter-spacing: -0.01em }
p { margin: 0 }
small { color: var(--muted-foreground) }

.next { border-color: transparent; background: linear-gradient(125deg, #2b2153, #5a3bcb); color: #fff }
.next p { color: #e2dbff }
.next .eyebrow { display: flex; align-items: center; gap: 0.4rem }

.headline { display: flex; flex-wrap: wrap; align-items: center; justify-content: space-between; gap: 0.25rem 1rem }


.bar { display: flex; gap: 3px; margin-top: 0.2rem }
.bar i { height: 8px; border-radius: 4px; background: var(--glow, var(--tone)) }
