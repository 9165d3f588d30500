@import "stet/look";

@palette { color: #14705f; gray: warm }

:root {
  --font-heading: "Iowan Old Style", "Palatino Linotype", Charter, Georgia, serif;
  --background: var(--card);
  --paper: light-dark(#f8f5ef, #161513);
  --chain: light-dark(#b4480b, #ffb067);
}

html, body { background: var(--paper) }

/* A shade has the same colors on the board, the map and the strips. --fill is for an area that has
   text in --ink, and --solid is for a small shape. */
.shade-monitor {
  --fill: light-dark(#2b3556, #c5cdf0);
  --ink: light-dark(#fff, #171c31);
  --solid: var(--fill);
}

.shade-direct, .shade-covered {
  --fill: light-dark(#bfe5d3, #1c4d3e);
  --ink: light-dark(#0c3d30, #d3f3e4);
  --solid: light-dark(#1f8f70, #43bd98);
}

.shade-relayed {
  --fill: light-dark(#d3e4f8, #23415f);
  --ink: light-dark(#16395f, #d9e9fb);
  --solid: light-dark(#4b8bd6, #76aef0);
}

.shade-untrusted {
  --fill: light-dark(#fbd2cb, #6b241d);
  --ink: light-dark(#7d150b, #ffe0db);
  --solid: light-dark(#d63a28, #ff7a68);
}

/* Dots tell the weeks with no data apart without relying on color. */
.shade-no_data {
  --fill: light-dark(#e6dff2, #3b3350);
  --ink: light-dark(#3d2d63, #e9e1fb);
  --solid: light-dark(#8d77bd, #ab96dd);
  --stripes: radial-gradient(light-dark(#8d77bd60, #ab96dd50) 1px, transparent 1.3px) 0 0 / 5px 5px;
}

.shade-down {
  --fill: light-dark(#fde7b0, #574010);
  --ink: light-dark(#5c3d00, #ffecbd);
  --solid: light-dark(#c98a06, #eab53e);
}

.shade-short { --fill: transparent; --solid: var(--warning-mark) }
.shade-held { --fill: var(--secondary); --ink: var(--muted-foreground); --solid: var(--input) }

.shade-unplanned, .shade-empty {
  --fill: transparent;
  --ink: var(--muted-foreground);
  --solid: var(--accent);
}

/* Stripes tell the untrusted weeks apart without relying on color. */
.shade-untrusted {
  --stripes: repeating-linear-gradient(135deg, transparent 0 4px, light-dark(#ffffff90, #00000050) 4px 7px);
}

.panel {
  min-width: 0;
  padding: 1rem;
  border: 1px solid var(--border);
  border-radius: 12px;
  background: var(--card);
}

.panel h2 { font-size: 1.2rem; overflow-wrap: anywhere }

/* Names may differ only at the end, so even one with no spaces goes on to another line. */
.panel td, .staying { overflow-wrap: anywhere }

.panels {
  display: grid;
  grid-template-columns: repeat(auto-fit, minmax(min(20rem, 100%), 1fr));
  gap: 1rem;
  align-items: start;
}

/* A wide column with a narrow one beside it, which goes underneath on a small screen. */
.with-side {
  display: grid;
  grid-template-columns: minmax(0, 1fr) 23rem;
  gap: 1rem;
  align-items: start;
}

@media (max-width: 62rem) {
  .with-side { grid-template-columns: minmax(0, 1fr) }
}

/* The map's zoom buttons go in the corner that the city doesn't reach. */
.week-map .zoomable-buttons { inset: 0 auto auto 0; flex-direction: column }

@media screen and (min-width: 44rem) {
  .long-table { max-height: max(24rem, 100dvh - 20rem) }
}

@media print {
  html, body { background: none }
  .screen-only { display: none !important }
  .panel { padding: 0; border: 0 }
  aside.panel { max-width: 20rem; break-inside: avoid }
}
