.give-up { --gap: 0.35rem; text-align: center }
.give-up button { width: 100% }
