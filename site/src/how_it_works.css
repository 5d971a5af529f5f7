.rules {
  display: grid;
  grid-template-columns: repeat(auto-fit, minmax(min(24rem, 100%), 1fr));
  gap: 1.25rem 2rem;
  padding: 0;
  list-style: none;
}
.rules li { display: flex; align-items: start; gap: 0.9rem }
.rules p { margin: 0.1rem 0 0 }
