.suppers { display: flex; flex-wrap: wrap; justify-content: center; gap: 6px; margin: 0; padding: 0 }

/* The room for the words is in rem, so that it grows with the browser's font size. */
li {
  position: relative;
  display: flex;
  align-items: center;
  gap: 7px;
  min-width: calc(6.375rem + 34px);
  margin: 0;
  padding: 6px 10px 9px;
  overflow: hidden;
  border-radius: 10px;
  background: var(--tile);
  transition: background 0.5s;
}

li :global(svg) { flex: none; color: var(--family) }
span { margin-left: auto; font-variant-numeric: tabular-nums }
.heat { position: absolute; bottom: 0; left: 0; height: 4px; background: var(--family) }

.urgent { background: #6d2236 }
.cold { color: var(--haze); background: var(--tile-cold) }
.warm { color: var(--ink); background: var(--lamplight) }
.warm :global(svg) { color: inherit }
.warm .heat { display: none }

/* "×3" takes the place of the bowl, so that nothing moves as it comes and goes. */
.cooling-fast { box-shadow: inset 0 0 0 1.5px var(--frost) }
.cooling-fast :global(svg) { display: none }
strong { order: -1; margin-inline: -3px -1px; color: var(--frost) }

/* The list is compact in a narrow window, and on a phone on its side. */
@media (max-width: 1170px), (max-height: 500px) and (orientation: landscape) {
  .suppers { gap: 4px }
  li { gap: 3px; min-width: calc(4.25rem + 14px); padding: 3px 6px 6px; font-size: 0.8rem }
  li :global(svg) { display: none }

  /* With no bowl to replace, it needs room at the end. Four still fit across most phones. */
  .winter { margin-inline: -10px }
  .winter li { gap: 2px; min-width: calc(4.5rem + 15px); padding-inline: 5px; font-size: 0.75rem }
  strong { order: 0; margin: 0 }
}

/* On a phone on its side, the footer has less padding to give up. */
@media (max-height: 500px) and (orientation: landscape) {
  .winter { margin-inline: -5px }
}
