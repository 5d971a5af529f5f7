.wishes { --gap: 0.25rem; max-width: 30rem }
h4 { margin: 0 }
li { align-items: center; gap: 0.5rem; min-height: 3.5rem; padding-block: 0.35rem }
b { display: inline-block; min-width: 2.2em; font-variant-numeric: tabular-nums }
button { flex: none; min-width: 2.75rem; min-height: 2.75rem }
