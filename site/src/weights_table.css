.entrant { display: flex; flex-wrap: wrap; align-items: center; gap: 0.25rem 0.5rem }
