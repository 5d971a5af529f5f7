dl { display: grid; gap: 0.15rem }
dt { color: var(--muted-foreground); font-size: 0.85rem }
dd { margin: 0 0 0.4rem }
