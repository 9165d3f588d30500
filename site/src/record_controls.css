.record-controls { --gap: 0.3rem 0.6rem; font-size: 0.82rem }

/* Its words follow the cursor, and the board mustn't move under a drag when they do. */
button { width: 14.5em; white-space: nowrap }
