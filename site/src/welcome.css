.welcome { display: grid; gap: 2rem 4rem; max-width: 64rem; margin-inline: auto; padding: 2rem 1.25rem 3rem }
h1 { color: var(--primary-text); font-size: clamp(1.9rem, 5vw, 3rem); line-height: 1.1 }
hgroup p { font-size: 1.2rem }

@media (min-width: 56rem) {
  .welcome { grid-template-columns: 1fr 23rem; padding-block-start: 11vh }
  .form { grid-area: 1 / 2 / 3; align-self: center }
}
