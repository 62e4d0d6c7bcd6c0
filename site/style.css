@import "stet/look";

@palette { color: #3f6b3a; gray: warm }

:root {
  --font-size: 15px;
  --font-heading: "Iowan Old Style", "Palatino Linotype", Charter, Georgia, serif;
  --radius: 10px;
  --background: light-dark(#fdfbf5, #171613);
  --milk: light-dark(#f0ebdd, #2c2a25);
}

/* Each kind of day has the same color on every screen. */
.dry { --fill: light-dark(#b9d3a4, #47653a); --on-fill: light-dark(#22391c, #f1f7ec) }
.vacation { --fill: #f2b84b; --on-fill: #3d2a00; --wash: light-dark(#fdf0d0, #43351a) }
.relief { --fill: light-dark(#33679b, #7fb0e0); --on-fill: light-dark(#fff, #0c2238); --wash: light-dark(#dfebf7, #1f3347) }

.brand {
  display: flex;
  align-items: center;
  gap: .6rem;
  color: inherit;
  font: 600 1.15rem var(--font-heading);
  text-decoration: none;
}
.brand img { width: 2rem; height: 2rem }
.shell > main { max-width: 72rem }
.shell h1 { font-size: 1.9rem }
.shell h2 { font: 600 1.3rem var(--font-heading) }
.shell section { padding-top: 0; border: 0 }
h1, h2, h3 { overflow-wrap: anywhere }
.lobby { max-width: 32rem }

/* Cards and their contents */
.cards { display: grid; grid-template-columns: repeat(auto-fill, minmax(min(var(--card-width, 19rem), 100%), 1fr)); gap: 1rem }
.matches { --card-width: 26rem; --strip-height: 1.1rem }
.cards:empty { display: none }
.tile { display: grid; align-content: start; gap: .4rem; color: inherit; text-decoration: none }
.tile:hover { border-color: var(--ring) }
.tile > * { margin: 0 }
.card h3 { margin: 0; font: 600 1.15rem var(--font-heading) }
.attention { border-color: var(--warning-mark); box-shadow: 0 0 0 4px var(--warning-soft) }
.dropped { filter: grayscale(1) }
.facts { display: flex; flex-wrap: wrap; gap: .75rem 2.5rem; margin: 0 }
.facts > div { display: block }
.facts dt { color: var(--muted-foreground); font-size: .85rem }
.facts dd { margin: 0; font-weight: 500 }
.written { white-space: pre-line; overflow-wrap: anywhere }
.two-lines { display: grid }
.two-lines small { color: var(--muted-foreground) }

/* Forms */
.readable, form:has(.fields) { max-width: 52rem }
.fields { display: grid; grid-template-columns: repeat(auto-fit, minmax(min(13rem, 100%), 1fr)); gap: 1rem }
.fields label > *, .fields input { width: 100% }
textarea.tall { min-height: 10rem }
.choices { display: grid; grid-template-columns: repeat(auto-fill, minmax(min(15rem, 100%), 1fr)); gap: .5rem 1rem }
.choices label { padding: .6rem .75rem; border: 1px solid var(--border); border-radius: var(--radius) }
.choices label:has(:checked) { border-color: var(--ring); background: var(--selected) }

/* On a phone, a long dialog opens scrolled to its buttons, which would hide the warning. */
dialog .replacing { position: sticky; top: -1rem; z-index: 1; background: linear-gradient(var(--warning-soft) 0 0), var(--background) }

/* Signing in */
.sign-in { width: 100%; max-width: 24rem; margin-inline: auto }
.signed-out { visibility: hidden }
.sign-in-again { width: 26rem; border: 0; background: none; box-shadow: none }
.sign-in-again[open] { display: grid; gap: 1rem }
.sign-in-again > .row { order: -1 }
.sign-in-again::backdrop { background: var(--background) }
fieldset[name=code] { display: contents }
