.managing { padding-block-start: 1rem; border-block-start: 1px solid var(--border) }
.managing button { flex: 1 1 auto }
.managing .primary, .managing p { flex-basis: 100% }
