h2 { outline: none }

.rules { display: grid; gap: 14px; margin: 18px 0; padding: 0 }
.rules li { display: flex; gap: 14px; margin: 0 }
.rules :global(svg) { flex: none; margin-top: 4px; color: var(--lamplight); font-size: 26px }
.rules p { margin: 0; color: var(--haze); font-size: 0.95rem }
b { color: var(--cream) }

.row { margin-top: 14px }

/* This keeps the button in view on a phone, which has no Escape key. */
@media (max-width: 520px) {
  .rules { gap: 10px; margin: 14px 0 }
  .rules p { font-size: 0.85rem }
}
