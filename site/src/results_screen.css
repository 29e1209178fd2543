.measures { --column-width: 30rem }
.measures.many { --column-width: 50rem }
.stats dd { font-size: 1.6rem; overflow-wrap: anywhere }
#basis, #withdrawals, #no-verdicts, #after-effects { max-width: none }
#remarks { --column-width: 20rem }

/* The largest study has 3,200 comments, and laying them all out would hold up its verdicts. */
.long > li { content-visibility: auto; contain-intrinsic-block-size: auto 4rem }

/* These don't fit side by side on a phone, so each gets a whole line. */
@media (max-width: 40rem) {
  .controls > * { width: 100% }
  .segmented > button { flex: 1 }
}
