@import "stet/look";

@palette { color: #3f6b35; gray: warm }

:root {
  --font-heading: "Iowan Old Style", "Palatino Linotype", Charter, Georgia, serif;
  --font-size: 15px;
}

h1 { font-size: 1.9rem }
h2 { font-size: 1.3rem }
h3 { font-size: 1.15rem }
h1, h2, h3, p { overflow-wrap: anywhere }
.brand { font-family: var(--font-heading); font-size: 1.1rem }

/* Hard fields are the color of dry clay everywhere, and kind ones the color of water. */
.hard { --tone: light-dark(#a5481a, #f0a070); --tone-soft: light-dark(#fcefe5, #35231a) }
.kind { --tone: light-dark(#1b6491, #7dbde6); --tone-soft: light-dark(#e8f3fa, #182a36) }
.badge:is(.hard, .kind) { background: var(--tone-soft); color: var(--tone) }

.verdict { display: inline-flex; gap: 0.4em; align-items: center }
.verdict:is(.proven, .dependable) { color: var(--success) }
.verdict:is(.hit_and_miss, .needs_good_year) { color: var(--warning) }
.verdict.too_early { color: var(--muted-foreground) }
.misses { font-size: 0.875rem; text-wrap: pretty }
.misses ul { margin: 0; padding-inline-start: 1.1rem }
.figures strong { color: var(--tone) }
.stats { display: grid; grid-template-columns: repeat(auto-fit, minmax(9rem, 1fr)); gap: 0.5rem }
.stats > div {
  padding: 0.75rem 1rem;
  border: 0;
  border-radius: var(--radius);
  background: var(--tone-soft, var(--muted));
}
.stats :is(.hard, .kind) dd { color: var(--tone) }

.scale-key { display: grid; grid-template-columns: auto 1fr; gap: 0.15rem 0.75rem }
.scale-key > * { margin: 0; font-size: inherit }
.scale-key dt { font-weight: 600 }

/* Layouts that several screens use. */
dialog form > p { margin-block: 0 }
.toasts { max-height: 70dvh; overflow-y: auto }
.toast > :not(button) { overflow-wrap: anywhere }
.alert p { max-width: none }
.flow > :is(.with-aside, .side-by-side, .heading-row, .year-by-year), .season-group + .season-group { padding-top: 1rem }
.how-it-works { padding: 1.5rem; border: 0; border-radius: var(--radius); background: var(--selected) }
.how-it-works h3 { color: var(--primary-text); font-family: var(--font-heading) }
.short-form { max-width: 40rem }
.pair { display: grid; grid-template-columns: repeat(auto-fit, minmax(12rem, 1fr)); gap: 1rem }
.cards {
  display: grid;
  grid-template-columns: repeat(auto-fill, minmax(min(19rem, 100%), 1fr));
  gap: 1rem;
  padding: 0;
  list-style: none;
}
.cards > .card { position: relative; --gap: 0.5rem; align-content: start }
.cards > .card:has(.cover):hover { border-color: var(--ring) }

/* A link that takes a click anywhere on its card. */
.cover { color: inherit; text-decoration: none }
.cover::after { content: ""; position: absolute; inset: 0 }

.back { display: inline-flex; gap: 0.25rem; align-items: center; text-decoration: none }
.written { white-space: pre-line }
.season-panel { display: grid; grid-template-columns: minmax(0, 1fr); gap: 1.5rem }
.years { display: grid; grid-template-columns: repeat(2, minmax(0, 9rem)); gap: 1rem }
.heading-row { display: flex; flex-wrap: wrap; gap: 0.75rem 2rem; align-items: center }
.heading-row > :first-child { flex: 1 1 18rem; margin: 0 }
aside > .card.stack { --gap: 0.5rem }
.with-aside, .side-by-side { display: grid; grid-template-columns: minmax(0, 1fr); gap: 2rem; align-items: start }
@media (width >= 56rem) {
  .with-aside:has(> aside) { grid-template-columns: minmax(0, 1fr) 20rem }
}
@media (width >= 70rem) {
  .side-by-side { grid-template-columns: minmax(0, 3fr) minmax(0, 4fr) }
}

/* Signing in. */
.welcome {
  display: grid;
  grid-template-columns: repeat(auto-fit, minmax(min(20rem, 100%), 26rem));
  place-content: center;
  align-items: center;
  gap: 2rem 4rem;
  min-height: 100dvh;
  padding: 1.5rem;
  background: linear-gradient(var(--background) 40%, var(--selected));
}
.welcome h1 { font-size: 2.6rem; line-height: 1.1 }
.emblem { width: 3rem; height: 3rem; color: var(--primary-text) }
.lead { font-size: 1.2rem }
.sign-in { width: 100%; max-width: 24rem; margin-inline: auto }
.signed-out { visibility: hidden }
.sign-in-again { width: 26rem; border: 0; background: none; box-shadow: none }
.sign-in-again[open] { display: grid; gap: 1rem }
.sign-in-again > .row { order: -1 }
.sign-in-again::backdrop { background: var(--background) }
fieldset[name=code] { display: contents }
