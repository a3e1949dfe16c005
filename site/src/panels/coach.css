.coach { margin: 0; font: 1.1rem/1.3 var(--font-heading); text-align: center; text-wrap: balance }

/* There's room for the longest line, so that the town doesn't move when the words change. */
@media (max-width: 1170px) {
  .coach { align-content: center; min-height: 2lh; font-size: 1rem }
}

@media (max-width: 520px) {
  .coach { min-height: 3lh; font-size: 0.9rem }
}

/* On a phone on its side, large type would run under the suppers. Up to 520, it's small already. */
@media (max-height: 500px) and (orientation: landscape) and (min-width: 521px) {
  .coach { font-size: min(1rem, max(16px, 4.5vh)) }
}
