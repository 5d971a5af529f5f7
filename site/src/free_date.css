.free-date { --gap: 0.5rem; margin-block: 0.35rem }
.free-date p { margin: 0 }
.free-date button { align-self: start; width: fit-content }
