.overlay {
  --across: calc(100% / var(--weeks));
  --down: calc(100% / var(--sensors));
  position: absolute;
  z-index: 2;
  inset: 0 0 0 var(--name-width);
  pointer-events: none;
}

.selected {
  position: absolute;
  top: calc(var(--sensor) * var(--down));
  left: calc(var(--week) * var(--across));
  width: calc(var(--length) * var(--across));
  height: calc(var(--height) * var(--down));
  outline: 2.5px solid var(--foreground);
  border-radius: 8px;
}

svg { position: absolute; width: 100%; height: 100%; overflow: visible }

.thread {
  fill: none;
  stroke: var(--chain);
  stroke-width: 2.5px;
  stroke-linejoin: round;
  vector-effect: non-scaling-stroke;
}

.broken { stroke-dasharray: 6 4 }

.knot {
  position: absolute;
  top: calc(var(--sensor) * var(--down));
  left: calc(var(--week) * var(--across));
  width: var(--across);
  height: var(--down);
  border: 2px solid var(--chain);
  border-radius: 8px;
}

.knot b {
  position: absolute;
  right: -0.4rem;
  bottom: -0.3rem;
  width: 1rem;
  border-radius: 50%;
  background: var(--chain);
  color: var(--card);
  font: 700 0.65rem / 1rem var(--font-sans);
  text-align: center;
}
