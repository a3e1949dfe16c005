/* The dark rim covers the lantern's cap, which would blur the shape. */
.raised-badge {
  fill: var(--circuit);
  stroke: var(--ink);
  stroke-width: 7;
  stroke-linejoin: round;
  paint-order: stroke;
  pointer-events: none;
}
