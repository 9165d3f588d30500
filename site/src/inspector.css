/* The least height stops the panels below from jumping as the selection moves. */
.inspector { --gap: 0.5rem; min-height: 9.5rem; align-content: start; overflow-wrap: anywhere }
p { margin: 0; font-size: 0.85rem }
