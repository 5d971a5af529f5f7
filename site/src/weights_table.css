.entrant { display: flex; flex-wrap: wrap; align-items: center; gap: 0.25rem 0.5rem }

/* All four columns have to fit on a phone. */
@media (max-width: 30rem) {
  .weights :global(th), .weights :global(td) { padding-inline: 0.25rem; font-size: 0.85rem }
}
