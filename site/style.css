@import "stet/look";

@palette { color: #24476b; gray: warm }

:root {
  --font-heading: "Iowan Old Style", "Palatino Linotype", Palatino, Charter, Georgia, serif;

  /* Each kind of room has its color on every screen. */
  --free: light-dark(#1d6f4c, #7fd6ac);
  --free-fill: light-dark(#a5d6bc, #3f7d60);
  --blocked: light-dark(#a32f5c, #f5a3c3);
  --blocked-fill: light-dark(#e283a8, #d3729a);
  --blocked-wash: light-dark(#fbeaf1, #42202e);
  --booked: light-dark(#24476b, #9fc3ea);

  --season: light-dark(#7d4e00, #f2c879);
  --season-wash: light-dark(#fbeed0, #40321a);
}

/* Signing in */
.lobby { display: grid; gap: 1rem; align-content: center; width: min(26rem, 100%); min-height: 100dvh; margin-inline: auto; padding: 1rem }
.sign-in { width: 100%; padding: 2rem }
.crest { display: grid; place-items: center; width: 3rem; height: 3rem; border-radius: 50%; background: var(--primary); color: var(--primary-foreground) }
.crest svg { width: 1.5rem; height: 1.5rem }
.signed-out { visibility: hidden }
.sign-in-again { width: 26rem; border: 0; background: none; box-shadow: none }
.sign-in-again[open] { display: grid; gap: 1rem }
.sign-in-again > .row { order: -1 }
.sign-in-again::backdrop { background: var(--background) }

/* The bar is navy on a screen, and plain on paper. */
@media screen {
  .shell > header { --background: #182c42; --sidebar: #182c42; --muted-foreground: #c3d0de; background: var(--background) }
  .shell > header nav a:is(:hover, [aria-current]) { background: #ffffff1f; color: white }
  .shell > header nav a[aria-current] svg { color: #f2c879 }
}

/* What the screens share */
h1 { font-size: 1.9rem }
.stack > :is(h2, h3) + .list { margin-block: -0.6rem }
.list a { font-weight: 550; text-decoration: none }
.list a:hover { text-decoration: underline }
.brand { font-family: var(--font-heading) }
.me { display: flex; align-items: center; gap: 0.5rem; color: inherit; text-decoration: none }
.under { display: block; color: var(--muted-foreground); font-weight: 400 }
.sections { display: flex; gap: 1.5rem; border-bottom: 1px solid var(--border) }
.sections a { padding-block: 0.5rem; color: var(--muted-foreground); font-weight: 500; text-decoration: none }
.sections a[aria-current] { box-shadow: 0 2px var(--primary); color: var(--foreground) }
.notes { white-space: pre-line; overflow-wrap: anywhere }
.facts, .stats { margin-bottom: 0.9rem }
.facts { display: flex; flex-wrap: wrap; gap: 1rem 3rem }
.facts dt { color: var(--muted-foreground); font-size: 0.85rem }
.facts dd { margin: 0; font-size: 1.1rem; font-weight: 550 }
.stock { display: inline-flex; align-items: center; gap: 0.35em; padding: 0.15em 0.65em; border-radius: 0.8em; background: var(--muted); font-size: 0.8rem }
.stock svg { flex: none; width: 0.95em; height: 0.95em; fill: currentColor }
.stock.from-block { background: var(--blocked-wash); color: var(--blocked) }
.tiles { display: grid; grid-template-columns: repeat(auto-fill, minmax(min(19rem, 100%), 1fr)); gap: 1rem }
.pair { display: grid; grid-template-columns: repeat(auto-fit, minmax(min(17rem, 100%), 1fr)); gap: 1.25rem }
.tile { --gap: 0.75rem; color: inherit; text-decoration: none }
.tile:hover { border-color: var(--primary) }
.card.empty { padding-block: 4rem }
.empty > .row { justify-content: center; max-width: none; margin-top: 1.25rem }
.short-form { max-width: 30rem }
.long-form { max-width: 38rem }
.fields { display: grid; grid-template-columns: repeat(auto-fit, minmax(9rem, 1fr)); gap: 1rem; align-items: start }
.with-aside { display: grid; grid-template-columns: minmax(0, 1fr); gap: 1.25rem; align-items: start }
.with-quote { --aside-width: 28rem; column-gap: 2rem }
.with-quote aside button { justify-self: stretch; min-height: 2.6rem }
@media (width >= 70rem) {
  .with-quote > aside { position: sticky; top: 1rem }
  .with-aside { grid-template-columns: minmax(0, 1fr) var(--aside-width, 21rem) }
}

/* A narrow table's rows are cards. Their icons are a finger wide, and a finger apart. */
@container (width < 48rem) {
  .row-buttons { display: inline-flex; gap: 1.25rem; margin-block: -0.75rem; vertical-align: middle }
  .row-buttons > .icon { width: 2.75rem; height: 2.75rem; margin: 0 }

  /* The cell is the table's, so seasons_screen.css can't reach it. */
  td:has(.prices) { flex-basis: 100% }
}

/* A dialog that opens from a table's cell would otherwise inherit the cell's alignment. */
dialog { text-align: start; white-space: normal }

/* On a phone, a dialog has less room for a bill than a card has. */
@media (width <= 30rem) {
  dialog table.bill :is(td, th) { padding-inline: 0 }
}

@media print {
  .screen-only { display: none }
  .shell > header { background: none }
  .shell > header .brand { color: black }
}
