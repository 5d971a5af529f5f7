.draw-card { display: flex; flex-direction: column; padding: 0; overflow: hidden }

.heading {
  position: relative;
  display: flex;
  align-items: center;
  gap: 0.85rem;
  padding: 1rem 1.15rem;
  background: var(--tint);
  color: var(--ink);
}
.heading :global(.medallion) { background: var(--card) }
.draw-card :global(p) { margin: 0 }
.heading h3 { margin: 0; font-size: 1.2rem }
.heading a { color: inherit; text-decoration: none }
.heading a:hover { text-decoration: underline }
.heading a::after { content: ""; position: absolute; inset: 0 }

.facts { display: grid; flex: 1; align-content: start; gap: 0.5rem; padding: 1rem 1.15rem }
.action { padding: 0 1.15rem 1rem }
