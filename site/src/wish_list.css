.wishes { --gap: 0.5rem; max-width: 30rem }
h4 { margin: 0 }
b { min-width: 2.2em; font-variant-numeric: tabular-nums }
