.spread { width: 8.75rem; height: 2.625rem }
.spread text { font-size: 10px }
.spread rect, circle { fill: var(--measure) }
.spread .unused { fill: var(--accent) }

.chart { align-self: center; width: 100%; max-width: 38rem; height: auto }
.rule { stroke: var(--border) }
.trend { stroke: var(--measure); stroke-width: 2.5 }
text { fill: var(--muted-foreground); font-size: 12px; text-anchor: middle }
.value { fill: var(--foreground); font-weight: 600; stroke: var(--card); stroke-width: 4; paint-order: stroke }

.gap { display: block; width: 19rem; max-width: 100%; height: 40px }
.zero, .matters { stroke: var(--foreground) }
.matters { stroke-dasharray: 3 3 }
.margin, .cap { stroke: var(--measure); stroke-width: 2.5 }
.gap .left { text-anchor: end }
.gap .right { text-anchor: start }

@media (max-width: 40rem) {
  .chart text { font-size: 15px }
}
