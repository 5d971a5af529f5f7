.cards {
  display: grid;
  grid-template-columns: repeat(auto-fill, minmax(min(19rem, 100%), 1fr));
  gap: 1rem;
  padding: 0;
  list-style: none;
}

.heading { margin-block: 2rem 0.75rem }
h2 { font-size: 1.25rem }

.own-chances { display: grid; gap: 0.1rem; min-width: 11rem; padding: 0.75rem 1.1rem; color: inherit; text-decoration: none }
.own-chances:hover { border-color: var(--primary) }
.own-chances b { font: 700 1.4rem var(--font-heading) }
