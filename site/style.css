@import "stet/look";

/* Bougainvillea on warm grays. The build works out the page's other colors from it. */
@palette { color: #b3235c; gray: warm }

:root {
  --radius: 0.625rem;
  --font-size: 0.95rem;
  --font-heading: "Iowan Old Style", "Palatino Linotype", Palatino, Georgia, serif;
}

/* An apartment's label, as a plate on its door. */
.door {
  display: inline-block;
  min-width: 3.25em;
  padding: 0.1em 0.5em;
  border: 1px solid var(--border);
  border-radius: 0.4em;
  background: var(--secondary);
  color: var(--foreground);
  font-weight: 650;
  font-variant-numeric: tabular-nums;
  text-align: center;
  text-decoration: none;
  white-space: nowrap;
}
.door:hover { border-color: var(--input) }
.door.own { border-color: var(--primary); background: var(--selected); color: var(--primary-text) }

.sign-in { width: 100%; max-width: 24rem; margin-inline: auto }
.sign-in button { width: 100% }
.signed-out { visibility: hidden }
.sign-in-again { width: 26rem; border: 0; background: none; box-shadow: none }
.sign-in-again[open] { display: grid; gap: 1rem }
.sign-in-again > .row { order: -1 }
.sign-in-again::backdrop { background: var(--background) }
fieldset[name=code] { display: contents }

/* An icon in a tinted circle. */
.medallion {
  display: grid;
  flex: none;
  place-items: center;
  width: 3rem;
  height: 3rem;
  border-radius: 50%;
  background: var(--tint, var(--selected));
  color: var(--ink, var(--primary-text));
}
.medallion svg { width: 50%; height: 50% }

/* A holiday's colors. */
.theme-rose { --hue: 350 }
.theme-red { --hue: 22 }
.theme-orange { --hue: 65 }
.theme-green { --hue: 150 }
.theme-blue { --hue: 245 }
.theme-violet { --hue: 305 }
[class*="theme-"] {
  --tint: light-dark(oklch(0.95 0.035 var(--hue)), oklch(0.3 0.06 var(--hue)));
  --ink: light-dark(oklch(0.42 0.13 var(--hue)), oklch(0.87 0.08 var(--hue)));
}

/* The heading of a screen, under its bunting. */
.banner {
  overflow: hidden;
  border-radius: calc(var(--radius) * 1.5);
  background: var(--tint, var(--selected));
}
.banner > header {
  display: flex;
  flex-wrap: wrap;
  align-items: center;
  gap: 1rem 1.25rem;
  padding: 1.25rem clamp(1rem, 4vw, 2rem) 1.75rem;
}
.banner hgroup { flex: 1 1 12rem }
.banner h1 { color: var(--ink, var(--primary-text)); font-size: clamp(1.5rem, 4vw, 2.2rem) }
.banner .medallion { width: clamp(3rem, 8vw, 4.25rem); height: auto; aspect-ratio: 1; background: var(--card) }

/* What the manager has told residents. */
.note {
  padding-inline-start: 0.9rem;
  border-inline-start: 3px solid var(--primary);
  white-space: pre-line;
  overflow-wrap: anywhere;
}

/* A seed or a fingerprint. */
.digest { display: block; width: fit-content; padding: 0.35rem 0.55rem; font-size: 0.8rem; overflow-wrap: anywhere }

/* A narrow column beside a wide one, or above it on a phone. */
.beside { display: grid; grid-template-columns: minmax(0, 1fr); align-items: start; gap: 2rem 2.5rem; margin-block-start: 1.75rem }
@media (min-width: 56rem) {
  .beside { grid-template-columns: 23rem minmax(0, 1fr) }
}
.beside .stack:not(.card) > h2:not(:first-child) { margin-block-start: 1rem }
