.suppers { display: flex; flex-wrap: wrap; justify-content: center; gap: 6px; margin: 0; padding: 0 }

li {
  position: relative;
  display: flex;
  align-items: center;
  gap: 7px;
  width: 136px;
  margin: 0;
  padding: 6px 10px 9px;
  overflow: hidden;
  border-radius: 10px;
  background: #282a56;
  transition: background 0.5s;
}

li :global(svg) { flex: none; color: var(--family) }
span { margin-left: auto; font-variant-numeric: tabular-nums }
.heat { position: absolute; bottom: 0; left: 0; height: 4px; background: var(--family) }

.urgent { background: #6d2236 }
.cold { color: var(--haze); background: #1d2342 }
.warm { color: var(--ink); background: var(--lamplight) }
.warm :global(svg) { color: inherit }
.warm .heat { display: none }

@media (max-width: 1170px) {
  .suppers { gap: 4px }
  li { gap: 3px; width: 82px; padding: 3px 6px 6px; font-size: 0.8rem }
  li :global(svg) { display: none }
}
