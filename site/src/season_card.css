.season-card { grid-column: 1 / -1; padding: 0; overflow: hidden }
.season-card :global(p) { margin: 0 }

.heading {
  position: relative;
  display: flex;
  align-items: center;
  gap: 0.85rem;
  padding: 1rem 1.15rem;
  background: var(--selected);
  color: var(--primary-text);
}
.heading :global(.medallion) { background: var(--card) }
.heading h3 { margin: 0; font-size: 1.2rem }
.heading a { color: inherit; text-decoration: none }
.heading a:hover { text-decoration: underline }
.heading a::after { content: ""; position: absolute; inset: 0 }

.facts { display: grid; gap: 1rem; padding: 1rem 1.15rem }
