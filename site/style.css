@import "stet/look";

@palette { color: #1f6b57; gray: warm }

:root {
  --font-size: 15px;
  --font-heading: "Iowan Old Style", Charter, Georgia, "Liberation Serif", serif;
  /* The manila of a paper price tag, and the ink on it. */
  --tag: #f6d27a;
  --tag-ink: #33260a;
}

h1 { font-size: 2rem }
h2 { font-size: 1.3rem }
main { overflow-wrap: anywhere }
.brand { font: 700 1.25rem var(--font-heading); white-space: nowrap }
.count { min-width: 1.5em; padding-inline: .35em; border-radius: 1em; background: var(--tag); color: var(--tag-ink); font-size: .8rem; font-weight: 700; line-height: 1.5; text-align: center }
.account { text-decoration: none }

/* On a phone, a link's icon is above its name, so its count goes on the icon's corner. */
@media (max-width: 48rem) {
  a:has(> .count) { position: relative }
  .count { position: absolute; top: .1rem; left: calc(50% + .45rem); font-size: .7rem }
}

/* A wide column and a narrow one, which stack on a phone */
.halves { display: grid; grid-template-columns: minmax(0, 3fr) minmax(0, 2fr); align-items: start; gap: 2rem }

@media (max-width: 48rem) {
  .halves { grid-template-columns: minmax(0, 1fr); gap: 1.25rem }
}

/* Signing in */
.sign-in { width: 100%; max-width: 24rem; margin-inline: auto }
.signed-out { visibility: hidden }
.sign-in-again { width: 26rem; border: 0; background: none; box-shadow: none }
.sign-in-again[open] { display: grid; gap: 1rem }
.sign-in-again > .row { order: -1 }
.sign-in-again::backdrop { background: var(--background) }
fieldset[name=code] { display: contents }

/* A price on a paper tag */
.price-tag {
  display: inline-block;
  padding: .3em .7em .3em 1.5em;
  border-radius: 0 .25em .25em 0;
  background: radial-gradient(circle at .8em 50%, var(--tag-ink) .14em, var(--tag) .18em);
  color: var(--tag-ink);
  clip-path: polygon(.7em 0, 100% 0, 100% 100%, .7em 100%, 0 50%);
  font-weight: 700;
  white-space: nowrap;
}

/* A seller's claims */
.claims { display: grid; gap: .3em; margin: 0; padding: 0; list-style: none }
.claims li { display: flex; gap: .5em; min-width: 0; margin: 0 }
.claims svg { flex: none; margin-top: .2em; color: var(--primary-text) }

/* A listing's picture */
.cover {
  display: grid;
  place-items: center;
  width: 100%;
  aspect-ratio: 3 / 2;
  background: color-mix(in oklab, oklch(70% .15 var(--hue)) 24%, var(--card));
  color: color-mix(in oklab, oklch(60% .13 var(--hue)) 70%, var(--foreground));
}
.cover svg { width: 30%; height: auto; stroke-width: 1 }
.cover-bikes { --hue: 170 }
.cover-electronics { --hue: 255 }
.cover-furniture { --hue: 55 }
.cover-appliances { --hue: 215 }
.cover-music { --hue: 10 }
.cover-outdoors { --hue: 130 }
.cover-tools { --hue: 90 }
.cover-other { --hue: 310 }

/* A grid of listings */
.tiles { display: grid; grid-template-columns: repeat(auto-fill, minmax(15rem, 1fr)); gap: 1.25rem; padding: 0; list-style: none }
.tile { position: relative; display: flex; flex-direction: column; margin: 0; overflow: hidden; border: 1px solid var(--border); border-radius: .8rem; background: var(--card) }
.tile:hover { border-color: var(--primary); box-shadow: 0 6px 18px #0002 }
.tile > :is(img, .cover) { width: 100%; height: 11.5rem; object-fit: cover }
.tile > .price-tag { position: absolute; top: .8rem; right: .8rem; rotate: -3deg }
.ribbon { position: absolute; top: .9rem; left: 0; padding: .25em .8em; background: var(--foreground); color: var(--background); font-size: .8rem; font-weight: 600 }
.tile-text { display: flex; flex: 1; flex-direction: column; gap: .6rem; padding: 1rem }
.tile-text > small { margin-top: auto }
.tile h2 { margin: 0; font-size: 1.15rem }
.tile h2 a { color: inherit; text-decoration: none }
.tile h2 a::after { content: ""; position: absolute; inset: 0 }
.tile .claims { font-size: .875rem }
.tile .claims span { overflow: hidden; text-overflow: ellipsis; white-space: nowrap }

/* Forms */
.money input { min-width: 0; font-variant-numeric: tabular-nums }
main form { max-width: none }
.actions > :is(button, .button) { min-height: 2.75rem; padding-inline: 1.1rem }

/* Terms and ticks, set out as on a receipt */
.sheet { display: grid; gap: .7rem; padding: 1.25rem 1.5rem; border: 1px solid var(--border); border-top: .4rem solid var(--tag); border-radius: .6rem; background: var(--card) }
.sheet h3 { margin-top: .3rem; padding-top: 1rem; border-top: 1px dashed var(--input); color: var(--muted-foreground); font-size: .75rem; letter-spacing: .06em; text-transform: uppercase }
.sheet small { display: block }
.sheet .field-error { text-align: end }
.line { display: flex; margin: 0; align-items: center; gap: .75rem; max-width: none; font-size: 1rem; font-weight: normal }
.line > span:first-of-type { flex: 1 }
.line > :is(b, del) { font-variant-numeric: tabular-nums; white-space: nowrap }
.line > .money { flex: none; width: 7.5rem }
.line small { color: var(--muted-foreground) }
.line input { text-align: end }
.line.total { font-weight: 600 }
.line.total > b { font: 700 2.2rem/1 var(--font-heading) }
.was { padding: .1em .5em; border-radius: .3em; background: var(--tag); color: var(--tag-ink); font-size: .8rem; font-weight: normal; white-space: nowrap }
.line > svg { flex: none; width: 1.25rem; height: 1.25rem }
.finding > :is(svg, b) { color: var(--primary-text) }
.finding.failed > :is(svg, b) { color: var(--destructive) }
.outcome { margin-top: .3rem; padding: 1rem; border-radius: .5rem; background: var(--muted) }
.outcome small { color: inherit; font-weight: normal }
.outcome.final { background: var(--tag); color: var(--tag-ink) }
.outcome.no-sale { background: color-mix(in oklab, var(--destructive) 10%, var(--card)); color: var(--destructive) }

@media (max-width: 40rem) {
  .sheet { padding: 1rem }
  .actions > .primary { width: 100% }
}
