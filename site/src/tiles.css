.tile {
  display: inline-grid;
  flex: none;
  place-items: center;
  width: 2em;
  height: 2em;
  border-radius: 0.5em;
  font-size: 0.9rem;
  font-weight: 700;
  color: color-mix(in oklab, oklch(0.6 0.17 var(--hue)) 30%, var(--foreground));
  background: oklch(0.72 0.16 var(--hue) / 42%);
  print-color-adjust: exact;
}
.tile.large { font-size: 1.75rem }
.tile-0 { --hue: 255 }
.tile-1 { --hue: 75 }
.tile-2 { --hue: 160 }
.tile-3 { --hue: 355 }
.tile-4 { --hue: 305 }
.tile-5 { --hue: 205 }
.tile-6 { --hue: 35 }
.tile-7 { --hue: 115 }

.tiles { display: flex; gap: 0.375rem }
.square { display: grid; gap: 0.375rem; margin: 0; padding: 0; list-style: none }
.square li { margin: 0 }
