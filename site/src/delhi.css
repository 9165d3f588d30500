.map { display: block; width: 100%; user-select: none }

.land {
  fill: light-dark(#f3eee2, #292722);
  stroke: light-dark(#d8cfba, #47433a);
  stroke-width: 2.5;
  stroke-linejoin: round;
}

.river {
  fill: none;
  stroke: light-dark(#a9d0e6, #2f5870);
  stroke-width: 7;
  stroke-linecap: round;
  stroke-linejoin: round;
}

.scale { fill: none; stroke: var(--input); stroke-width: 2 }
text { font-size: 18px; fill: var(--muted-foreground) }
.river-name { font-style: italic }

.pin > path, .pin > circle {
  fill: var(--solid, var(--input));
  stroke: var(--card);
  stroke-width: 2.5;
}

.pin.shade-empty > circle { fill: var(--card); stroke: var(--input); scale: 0.75 }
.pin.shade-empty.short > circle { stroke: var(--warning-mark); stroke-width: 6; scale: 0.85 }

/* A monitor that receives a sensor keeps its shape and color. Its size shows in black and white. */
.pin.arrival > path { stroke: var(--chain); stroke-width: 7; scale: 1.25 }

.caption {
  fill: var(--card);
  font-size: 17px;
  font-weight: 700;
  text-anchor: middle;
  pointer-events: none;
}

.named { pointer-events: none }
.named circle { fill: none; stroke: var(--foreground); stroke-width: 4 }

.named text {
  fill: var(--foreground);
  stroke: var(--card);
  stroke-width: 7;
  stroke-linejoin: round;
  paint-order: stroke;
  font-size: 22px;
  font-weight: 700;
}
