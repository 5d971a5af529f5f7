.give-up { --gap: 0.35rem; text-align: center }
