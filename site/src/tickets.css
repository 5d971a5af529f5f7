.stubs { display: inline-flex; flex-wrap: wrap; align-items: center; gap: 0.1em; vertical-align: middle }
.stubs :global(svg) { width: 1.25em; height: 1.25em; color: #8a5a00; fill: #ffd666; rotate: -12deg }

.bowl { display: flex; flex-wrap: wrap; gap: 0.4rem; padding: 0; list-style: none }

/* The mask bites a notch out of each end, as on a raffle ticket. */
.bowl li {
  display: grid;
  min-width: max-content;
  padding: 0.4rem 0.8rem;
  border-radius: 0.35rem;
  background: light-dark(#ffe9ab, #5a4512);
  color: light-dark(#503500, #ffeebb);
  line-height: 1.25;
  text-align: center;
  mask:
    radial-gradient(circle 5px at 0 50%, transparent 95%, black) left / 51% 100% no-repeat,
    radial-gradient(circle 5px at 100% 50%, transparent 95%, black) right / 51% 100% no-repeat;
  transition: background 0.3s, color 0.3s;
}
.bowl small { color: inherit; font-variant-numeric: tabular-nums }
.bowl li.own { background: light-dark(#ffc93d, #8a6508) }
.bowl li.own b { text-decoration: underline }
.bowl li.drawn { background: var(--primary); color: var(--primary-foreground) }
