@import "stet/look";

/* The build works out the page's colors from this one. */
@palette { color: #3947b8; gray: cool }

:root {
  --radius: 10px;
  --font-size: 15px;
}

main.flow:has(> .reading) { max-width: 48rem }
main.flow section { border-top: 1px solid var(--border) }
main.flow .study-panel > section:first-child { border-top: 0 }
h2 { font-size: 1.25rem }
form.full { max-width: none }
button.big { width: 100%; min-height: 3rem; font-size: 1.05rem }
.centered { padding-block: 2.5rem; text-align: center }
.centered > * { align-self: center }
.emblem { width: 2.75rem; height: 2.75rem; color: var(--primary-text) }
.countdown { font-size: 3.5rem; font-weight: 600; font-variant-numeric: tabular-nums; line-height: 1 }
.study-panel, .study-panel section { display: grid; grid-template-columns: minmax(0, 1fr); align-content: start; gap: 0.25rem }
.study-panel { gap: 2rem }
.cards {
  display: grid;
  grid-template-columns: repeat(auto-fill, minmax(min(20rem, 100%), 1fr));
  gap: 1rem;
  padding: 0;
  list-style: none;
}
.sharpness { --measure: var(--chart-1) }
.comfort { --measure: var(--chart-2) }
.named { display: inline-flex; align-items: center; gap: 0.5rem }
.prose { white-space: pre-line; overflow-wrap: anywhere }
h1, h3, dialog h2 { overflow-wrap: anywhere }

.sign-in { width: 100%; max-width: 24rem; margin-inline: auto }
.signed-out { visibility: hidden }
.sign-in-again { width: 26rem; border: 0; background: none; box-shadow: none }
.sign-in-again[open] { display: grid; gap: 1rem }
.sign-in-again > .row { order: -1 }
.sign-in-again::backdrop { background: var(--background) }
fieldset[name=code] { display: contents }

/* For a data table's cell, where a phone draws its row as a card. */
td.own-line { flex-basis: 100% }

/* Notices float at the foot of the window. From the bottom up, there are a phone's links, then a
   toast, and then Stet's own #notices, such as that the server can't be reached. Each has a
   greatest height, and every screen ends with that much room, so that none covers its controls. */
:root {
  --notice-foot: 1rem;
  --toast-height: 6.5rem;
  --notices-height: 30dvh;

  /* These follow from the heights above. */
  --lift-over-toast: calc(var(--toast-height) + 0.75rem);
  --room-for-toast: calc(var(--toast-height) + 2rem);
  --room-for-notices: calc(var(--notices-height) + 1rem);
}
@media (max-width: 48rem) {
  :root:has(.shell) { --notice-foot: calc(4rem + env(safe-area-inset-bottom)) }
}

/* A toast's room is always there, since one may appear on a screen that's already at its end. */
.shell > main { padding-bottom: var(--room-for-toast) }
.toasts { --toasts-inset: auto 1rem var(--notice-foot) auto }
.toast { max-height: var(--toast-height); overflow-y: auto; align-items: safe center }

/* That room is for one toast, and a stack of them would cover buttons. So only the newest shows. */
.toast:not(:first-child) { display: none }

/* --notices-lift is passed down, since `body:has(.toast) #notices` would slow every large screen. */
body:has(.toast) { --notices-lift: var(--lift-over-toast) }
body:has(#notices:popover-open) { padding-bottom: var(--room-for-notices) }
#notices {
  bottom: var(--notice-foot);
  margin-bottom: var(--notices-lift, 0);
  max-height: var(--notices-height);
  overflow-y: auto;
}
