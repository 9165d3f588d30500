.route {
  fill: none;
  stroke: var(--chain);
  stroke-width: 4;
  stroke-linecap: round;
  pointer-events: none;
}

.arrow { fill: var(--chain) }
.arrival { --solid: var(--chain) }
