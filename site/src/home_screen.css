.cards {
  display: grid;
  grid-template-columns: repeat(auto-fill, minmax(min(19rem, 100%), 1fr));
  gap: 1rem;
  padding: 0;
  list-style: none;
}

.heading { margin-block: 2rem 0.75rem }
h2 { font-size: 1.25rem }
