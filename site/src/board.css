.board {
  --name-width: max(5rem, var(--heading-length) * 0.53rem);
  --week-width: 3.25rem;
  --row-height: 2.1rem;
  max-height: 80dvh;
  overflow: auto;
  padding-bottom: 0.7rem;
  scroll-padding: 4rem 1rem 0.5rem var(--name-width);
  user-select: none;
  isolation: isolate;
}

/* Here the selection's panel is below the board, and should be in sight of it. */
@media screen and (max-width: 62rem) {
  .board { max-height: 50dvh }
}

.sheet {
  position: relative;
  padding-right: 0.4rem;
  min-width: calc(var(--name-width) + var(--weeks) * var(--week-width));
}

.headings { position: sticky; top: 0; z-index: 4; background: var(--card) }
.rows { position: relative }

.line {
  display: grid;
  grid-template-columns: var(--name-width) repeat(var(--weeks), minmax(0, 1fr));
}

.sensor { height: var(--row-height) }

.name {
  position: sticky;
  left: 0;
  z-index: 3;
  display: flex;
  align-items: center;
  margin-right: 3px;
  background: var(--card);
  box-shadow: 0 1px var(--card);
  font-size: 0.8rem;
  font-weight: 600;
}

/* A heading in wide letters takes a second line. */
.name span { overflow-wrap: anywhere; line-height: 1.15 }

.season {
  grid-column: span var(--length);
  margin-right: 2px;
  border-bottom: 3px solid var(--season);
  overflow: clip;
  font-size: 0.78rem;
  font-weight: 600;
  white-space: nowrap;
}

.season span { position: sticky; left: var(--name-width) }
.season-summer { --season: #e7a325 }
.season-monsoon { --season: #3d9bb5 }
.season-post_monsoon { --season: #b9693c }
.season-winter { --season: #8683b8 }

.week {
  padding: 0.2rem 0;
  font-size: 0.66rem;
  line-height: 1.25;
  text-align: center;
  white-space: nowrap;
  color: var(--muted-foreground);
}

.week b { display: block; font-size: 0.78rem; color: var(--foreground) }

/* The record's weeks are shaded in the heading, and a line runs down the board where it ends. */
.week.recorded { border-bottom: 2px solid var(--foreground); background: var(--secondary) }

.record-end {
  position: absolute;
  z-index: 2;
  inset-block: 0;
  --across: calc((100% - var(--name-width) - 0.4rem) / var(--weeks));
  left: calc(var(--name-width) + var(--recorded) * var(--across) - 1px);
  border-left: 2px solid var(--foreground);
  pointer-events: none;
}

/* The weeks of one stay join up into a bar. */
.cell { position: relative; cursor: cell }

.cell::before {
  content: "";
  position: absolute;
  inset: 2px 0;
  background: var(--stripes, none), var(--fill);
}

.starts::before { left: 1px; border-start-start-radius: 6px; border-end-start-radius: 6px }
.ends::before { right: 1px; border-start-end-radius: 6px; border-end-end-radius: 6px }

.cell.shade-unplanned::before {
  inset: 2px 1px;
  border: 1px dashed var(--border);
  border-radius: 6px;
}

.cell:hover::before { filter: brightness(0.93) }

.place {
  position: absolute;
  z-index: 1;
  top: 50%;
  translate: 0 -50%;
  width: calc(var(--length) * 100%);
  max-height: 2.3em;
  padding-left: 0.3rem;
  overflow: hidden;
  text-overflow: ellipsis;
  font-size: min(0.54rem + var(--length) * 0.1rem, 0.74rem);
  line-height: 1.15;
  color: var(--ink);
  pointer-events: none;
}

.place:has(b) { white-space: nowrap }
.place b { display: block }

.outages:has(.monitor) { margin-bottom: 2px; border-bottom: 1px solid var(--border) }

.down {
  grid-column: calc(var(--week) + 2) / span var(--length);
  margin: 2px 1px;
  border: 1px solid var(--solid);
  border-radius: 6px;
  overflow: clip;
  background: var(--fill);
  color: var(--ink);
  font-size: 0.7rem;
  font-weight: 600;
  line-height: 1.3rem;
}

.down span { position: sticky; left: var(--name-width); padding-left: 0.3rem }

/* With the whole campaign in view, only the longer stays have room for a name. */
.fitted { --week-width: 0.8rem }
.fitted .week span, .fitted .starts.ends .place { display: none }
.fitted .down.short span { visibility: hidden }
.fitted .week b { font-size: 0.6rem; font-weight: 400 }
.fitted .place { padding-left: 0.2rem; font-size: 0.62rem }
