@import "stet/look";

/* The build works out the page's colors from this one. `stet doc PAGE-PARTS.look` has the other settings, and the classes. */
@palette { color: #2f4bc9; gray: warm }

:root { --radius: 10px }

.sign-in { width: 100%; max-width: 24rem; margin-inline: auto }
.signed-out { visibility: hidden }
.sign-in-again { width: 26rem; border: 0; background: none; box-shadow: none }
.sign-in-again[open] { display: grid; gap: 1rem }
.sign-in-again > .row { order: -1 }
.sign-in-again::backdrop { background: var(--background) }
fieldset[name=code] { display: contents }
.short-form { max-width: 30rem }

/* Setting up a group order */
form.setup { max-width: none }
.with-preview { display: grid; grid-template-columns: 1fr 22rem; gap: 2rem; align-items: start }
.swatches { display: flex; flex-flow: row wrap; gap: .6rem }
.swatches input { appearance: none; width: 1.9rem; height: 1.9rem; margin: 0; border: 1px solid #8888; border-radius: 50%; cursor: pointer }
.swatches input:checked { box-shadow: 0 0 0 2px var(--card), 0 0 0 4px var(--primary) }
.sizes-field { display: grid; gap: .4rem }
.quote-fields { display: grid; grid-template-columns: repeat(auto-fit, minmax(8.5rem, 1fr)); gap: 1rem; align-items: start }
.break-fields { display: grid; grid-template-columns: auto 1fr auto 1fr auto; gap: .6rem; align-items: baseline }
.break-fields input { width: 100% }
.break-fields button { align-self: start }

@media (max-width: 52rem) {
  .with-preview { grid-template-columns: minmax(0, 1fr) }
}
