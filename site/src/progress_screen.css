.share { padding: 0.6rem 0.6rem 0.6rem 1rem; border-radius: var(--radius); background: var(--selected) }
.share a { flex: 1 1 10rem; min-width: 0; overflow: hidden; text-overflow: ellipsis; white-space: nowrap }
.share button { background: var(--card) }

.order { align-items: center; flex-wrap: wrap; gap: 0.5rem 1.5rem }
.order > div { flex: 1 1 10rem }
.need { width: 8.5rem; text-align: end }

.seats { display: flex; gap: 3px; margin-block: 0.35rem }
.seats i { flex: 1; height: 0.6rem; border-radius: 1rem; background: var(--accent); print-color-adjust: exact }
.seats .finished { background: var(--chart-1) }
.seats .testing { background: repeating-linear-gradient(120deg, var(--chart-1) 0 2px, var(--selected) 2px 7px) }

.legend { --gap: 0.5rem 1.5rem; padding: 0; list-style: none }
.legend li { display: flex; align-items: center; gap: 0.5rem; margin: 0; overflow-wrap: anywhere }
