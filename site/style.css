@import "stet/look";

/* Bougainvillea on warm grays. The build works out the page's other colors from it. */
@palette { color: #b3235c; gray: warm }

:root {
  --radius: 0.75rem;
  --font-heading: "Iowan Old Style", "Palatino Linotype", Palatino, Georgia, serif;
}

/* An apartment's label, as a plate on its door. */
.door {
  display: inline-block;
  min-width: 3.25em;
  padding: 0.1em 0.5em;
  border: 1px solid var(--border);
  border-radius: 0.4em;
  background: var(--secondary);
  color: var(--foreground);
  font-weight: 650;
  font-variant-numeric: tabular-nums;
  text-align: center;
  text-decoration: none;
  white-space: nowrap;
}

.sign-in { width: 100%; max-width: 24rem; margin-inline: auto }
.signed-out { visibility: hidden }
.sign-in-again { width: 26rem; border: 0; background: none; box-shadow: none }
.sign-in-again[open] { display: grid; gap: 1rem }
.sign-in-again > .row { order: -1 }
.sign-in-again::backdrop { background: var(--background) }
fieldset[name=code] { display: contents }

/* An icon in a tinted circle. */
.medallion {
  display: grid;
  flex: none;
  place-items: center;
  width: 3rem;
  height: 3rem;
  border-radius: 50%;
  background: var(--tint, var(--selected));
  color: var(--ink, var(--primary-text));
}
.medallion svg { width: 50%; height: 50% }
