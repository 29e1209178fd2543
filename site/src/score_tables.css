.score { display: inline-flex; align-items: center; gap: 1rem; padding-block: 0.4rem }
.score strong { min-width: 2.75rem; font-size: 1.15rem }
.shaded {
  display: inline-block;
  width: 3.25rem;
  padding-block: 0.3rem;
  border-radius: 0.4rem;
  text-align: center;
  background: color-mix(in oklab, var(--measure) calc((var(--mean) - 1) * 9%), transparent);
  print-color-adjust: exact;
}
.count { display: block; width: 3.25rem; margin-inline-start: auto; text-align: center; color: var(--muted-foreground) }

/* On a phone, the letters stand in for the names, which leaves room for the positions. */
@media (max-width: 40rem) {
  .shaded, .count { width: 2.6rem }
  .tile-name { display: none }
}
