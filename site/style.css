@import "stet/look";

/* The build works out the page's colors from this one. */
@palette { color: #3947b8; gray: cool }

:root {
  --radius: 10px;
  --font-size: 15px;
}

main.flow:has(> .reading) { max-width: 48rem }
form.full { max-width: none }
.prose { white-space: pre-line; overflow-wrap: anywhere }
h1, h3 { overflow-wrap: anywhere }

.sign-in { width: 100%; max-width: 24rem; margin-inline: auto }
.signed-out { visibility: hidden }
.sign-in-again { width: 26rem; border: 0; background: none; box-shadow: none }
.sign-in-again[open] { display: grid; gap: 1rem }
.sign-in-again > .row { order: -1 }
.sign-in-again::backdrop { background: var(--background) }
fieldset[name=code] { display: contents }
