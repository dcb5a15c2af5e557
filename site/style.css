@import "stet/look";

/* The build works out the page's colors from this one. `stet doc PAGE-PARTS.look` has the other settings, and the classes. */
@palette { color: #2f4bc9; gray: warm }

:root { --radius: 10px }

.sign-in { width: 100%; max-width: 24rem; margin-inline: auto }
.sign-in .shirt { width: 10rem; margin-inline: auto }
.sign-in hgroup { text-align: center }
.sign-in button { width: 100% }
.signed-out { visibility: hidden }
.sign-in-again { width: 26rem; border: 0; background: none; box-shadow: none }
.sign-in-again[open] { display: grid; gap: 1rem }
.sign-in-again > .row { order: -1 }
.sign-in-again::backdrop { background: var(--background) }
fieldset[name=code] { display: contents }
.short-form { max-width: 30rem }

/* Setting up a group order */
form.setup { max-width: none }
.with-preview { display: grid; grid-template-columns: 1fr 22rem; gap: 2rem; align-items: start }
.swatches { display: flex; flex-flow: row wrap; gap: .6rem }
.swatches input { appearance: none; width: 1.9rem; height: 1.9rem; margin: 0; border: 1px solid #8888; border-radius: 50%; cursor: pointer }
.swatches input:checked { box-shadow: 0 0 0 2px var(--card), 0 0 0 4px var(--primary) }
.sizes-field { display: grid; gap: .4rem }
.quote-fields { display: grid; grid-template-columns: repeat(auto-fit, minmax(8.5rem, 1fr)); gap: 1rem; align-items: start }
.surcharge-fields { display: grid; grid-template-columns: repeat(auto-fill, minmax(6rem, 1fr)); gap: .6rem; align-items: start; overflow-wrap: anywhere }
.break-fields { display: grid; grid-template-columns: auto 1fr auto 1fr auto; gap: .6rem; align-items: baseline }
.break-fields input { width: 100% }
.break-fields button { align-self: start }

@media (max-width: 52rem) {
  .with-preview { grid-template-columns: minmax(0, 1fr) }
}

/* The list of group orders */
.run-cards { display: grid; grid-template-columns: repeat(auto-fill, minmax(min(100%, 28rem), 1fr)); gap: 1rem; padding: 0; list-style: none }
.run-card { position: relative; display: grid; grid-template: auto 1fr / 30% minmax(0, 1fr); gap: .8rem 1.25rem; align-items: start }
.run-card > :first-child { grid-row: span 2 }
.run-card:hover { border-color: var(--primary) }
.run-card .stack { --gap: .6rem }
.run-card h3 { font-size: 1.15rem }
.run-card h3 a { color: inherit; text-decoration: none }
.run-card h3 a::after { content: ""; position: absolute; inset: 0 }

@media (max-width: 36rem) {
  .run-card > :first-child { grid-row: auto }
  .run-card > :last-child { grid-column: 1 / -1 }
}

/* One group order */
h1, h3, dialog h2, .note { overflow-wrap: anywhere }
.note { white-space: pre-line }
.overview { display: grid; grid-template-columns: minmax(0, 2fr) minmax(0, 3fr); gap: 1.5rem; align-items: start }
.figures { display: flex; flex-wrap: wrap; justify-content: space-between; gap: .5rem 2rem; margin: 0 }
.figures dt { color: var(--muted-foreground) }
.figures dd { margin: 0; font-size: 2.2rem; font-weight: 750; line-height: 1.15; letter-spacing: -.02em }
.figures .price { color: var(--primary-text) }
.my-order .figures dd { font-size: 1.35rem }
.my-order form { max-width: none }
.price-card .distance { font-size: 1.05rem; font-weight: 600 }

.ladder { display: flex; flex-wrap: wrap; gap: .75rem .3rem; margin: 0; padding: 0; list-style: none }
.ladder li { display: grid; flex: 1 0 3.4rem; margin: 0; color: var(--muted-foreground) }
.ladder .bar { margin-block-end: .35rem }
.ladder strong { padding-inline-end: .3rem; font-weight: 500 }
.ladder [aria-current] strong { color: var(--primary-text); font-weight: 750 }
.bar { height: .6rem; overflow: hidden; border-radius: 1rem; background: var(--border) }
.bar div { height: 100%; background: var(--primary) }

.bill { display: grid; gap: .35rem; margin: 0; font-variant-numeric: tabular-nums }
.bill div { display: flex; justify-content: space-between; gap: 1rem }
.bill dt, .bill dd { margin: 0; color: inherit; font: inherit }
.bill div:last-child { padding-block-start: .4rem; border-block-start: 1px solid var(--border); font-weight: 700 }

.advice { display: flex; gap: .75rem; align-items: center; padding: .75rem 1rem; border-radius: var(--radius); background: var(--muted) }
.advice svg { flex: none; width: 1.4rem; height: 1.4rem }
.advice.stands-out { background: color-mix(in oklab, #f2b632 24%, var(--card)) }

@media (max-width: 52rem) {
  .overview { grid-template-columns: minmax(0, 1fr); gap: 1rem }
  .overview > .stack { display: contents }
  .overview .shirt { width: min(100%, 17rem); margin-inline: auto }
  .overview .graph { order: 1 }
}

/* The organizer's tabs */
.toolbar { justify-content: space-between; row-gap: .75rem }
td .badge { margin-inline-start: .4rem }
td:has(.ticks) { flex-basis: 100% }  /* On a phone, a row is a card whose cells wrap. */
td .swap { margin-block: -.4rem }  /* So that it makes no card taller. */
td .surcharges { display: block; white-space: normal }
td .email { display: block; font-weight: 400; overflow-wrap: anywhere }
.size-counts { display: grid; grid-template-columns: minmax(0, 3fr) minmax(0, 2fr); gap: 1.5rem; align-items: start }

@media (max-width: 52rem) {
  .size-counts { grid-template-columns: minmax(0, 1fr) }
  .stats { grid-template-columns: repeat(3, auto); gap: 1rem }
  .stats dd { font-size: 1.3rem }
}

@media print {
  .screen-only, [role=tablist] { display: none }
}
