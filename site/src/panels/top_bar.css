/*
 * The bar has three layouts: one row, two rows on a phone, and three for large type on a narrow
 * phone. This file goes from the widest window to the narrowest.
 *
 * A width such as `240px + 20em` has pixels for the tools, gaps and margins, which keep their size,
 * and em for the words, which grow with the browser's font size. Each comment gives what the width
 * comes to at the usual size of 16.
 */

/* One row: the title, the day, the score and the tools. */
header { z-index: 1; display: flex; align-items: center; gap: 6px 16px; padding: 12px 20px }

/* If there's too little room, it's the title that gives way. */
header > :not(h1) { flex: none }

h1 {
  margin: 0;
  padding-right: 2px;
  min-width: 0;
  overflow-x: clip;
  text-overflow: ellipsis;
  font: italic 600 1.75rem/1.2 var(--font-heading);
  text-shadow: 0 1px 10px var(--night-sky);
  white-space: nowrap;
}

button, .score { height: 40px; border-radius: 20px; background: var(--pill) }
button { border: 0; color: var(--cream) }
button:hover:enabled { background: var(--pill-raised) }

.score {
  display: flex;
  align-items: center;
  gap: 8px;
  margin: 0;
  padding: 0 16px;
  color: var(--lamplight);
  font-weight: 600;
  white-space: nowrap;
}

.tools { display: flex; gap: 6px; margin-left: auto }
.tools button { width: 40px; padding: 0 }

/*
 * This outer query changes no layout, since it holds whenever one inside it does, at any font size.
 * The simulated browser can't read calc() in a query, and hands a page test to the slower Chromium
 * if it meets one. In its 1280-pixel window it stops here, so keep every calc() query inside.
 */
@media (max-width: 900px), (max-width: 57em) {
  /* One row, tightened. Up to 900, the title is smaller and the gaps close. */
  @media (max-width: calc(260px + 40em)) {
    header { gap: 6px; padding: 8px 10px 0 }
    h1 { font-size: 1.25rem }
  }

  /* Up to 760, the town's number goes and the buttons shrink. */
  @media (max-width: calc(280px + 30em)) {
    .today small { display: none }
  }

  @media (max-width: 760px) {
    button { height: 36px; min-height: 0 }
    .tools button { width: 36px; min-width: 0 }
  }

  /* The narrowest windows that still have one row let the title take two lines. */
  @media (min-width: 561px) and (max-width: 660px) and (orientation: landscape) {
    h1 { font-size: 0.9rem; white-space: normal }
    .score { padding: 0 12px }
    .tools { gap: 3px }
  }

  /* Two rows: up to 560, or up to 700 in an upright window, which has the height to spare. */
  @media (max-width: calc(240px + 20em)), (max-width: calc(380px + 20em)) and (orientation: portrait) {
    header { display: grid; grid-template: "title title score" "today tools tools" / auto 1fr auto }
    h1 { grid-area: title }
    .score { grid-area: score; height: 30px; padding: 0 12px }
    .tools { grid-area: tools; gap: 3px }

    /*
     * A winter day's name wraps to fit beside the 218 pixels that the rest of its row takes: five
     * tools of 36, four gaps of 3 between them, a gap of 6 before them and two margins of 10.
     */
    .today {
      grid-area: today;
      justify-self: start;
      max-width: calc(100vw - 218px);
      height: auto;
      min-height: 36px;
      padding-block: 2px;
      line-height: 1;
      white-space: normal;
    }
  }

  /*
   * Two rows, tightened. Up to 359, the day loses its arrow. With the arrow and its padding, it
   * needs about 9em beside those 218 pixels, and 215 lets a 360-pixel phone keep it.
   */
  @media (max-width: calc(215px + 9em)) {
    .today { padding-inline: 10px }
    .today :global(svg) { display: none }
  }

  /*
   * Three rows: up to 319, where not even "Wednesday" fits beside the tools. That word is about
   * 5.2em. The 218 pixels and its padding make 238, and 236 lets a 320-pixel phone keep two rows.
   */
  @media (max-width: calc(236px + 5.2em)) {
    header { grid-template: "title score" "today today" "tools tools" / 1fr auto }
    .today { max-width: none }
  }
}
