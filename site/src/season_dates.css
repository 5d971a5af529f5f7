.season-dates {
  display: grid;
  grid-template-columns: repeat(auto-fill, minmax(min(18rem, 100%), 1fr));
  gap: 1.1rem 1.5rem;
  margin: 0;
  padding: 0;
  list-style: none;
}
li { display: flex; align-items: start; gap: 0.85rem }
li > div { display: grid; flex: 1; min-width: 0; gap: 0.2rem }
a { font-weight: 650 }
p { margin: 0 }
