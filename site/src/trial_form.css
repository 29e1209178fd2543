.headset { display: flex; align-items: center; gap: 1rem; outline: none; scroll-margin-top: 6rem }
.headset hgroup { overflow-wrap: anywhere }
.headset h2 { font-size: 1.5rem }
.headset strong { color: var(--foreground) }

fieldset { display: block }
legend { font-size: 1.05rem; font-weight: 600 }
.ratings { display: grid; grid-auto-flow: column; grid-auto-columns: 1fr; gap: 0.375rem }
.ends { max-width: none; display: flex; justify-content: space-between; margin-top: 0.375rem; font-size: 0.9rem }

/* Each radio button is invisible, and covers a label that's drawn as a large key. */
.ratings label {
  position: relative;
  display: flex;
  align-items: center;
  justify-content: center;
  height: 3.25rem;
  border: 1px solid var(--input);
  border-radius: var(--radius);
  font-size: 1.15rem;
  font-weight: 600;
}
.ratings input { position: absolute; inset: 0; width: 100%; height: 100%; margin: 0; opacity: 0; cursor: pointer }
.ratings label:hover { background: var(--selected) }
.ratings label:has(:checked) { border: 3px solid var(--primary); background: var(--primary); color: var(--primary-foreground) }
.ratings label:has(:focus-visible) { outline: 2px solid var(--ring); outline-offset: 2px }
