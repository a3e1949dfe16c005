header { z-index: 1; display: flex; align-items: center; gap: 6px 16px; padding: 12px 20px }

/* If there's too little room, it's the title that gives way. */
header > :not(h1) { flex: none }

h1 {
  margin: 0;
  padding-right: 2px;
  min-width: 0;
  overflow-x: clip;
  text-overflow: ellipsis;
  font: italic 600 1.75rem/1.2 var(--font-heading);
  text-shadow: 0 1px 10px #1d1b4b;
  white-space: nowrap;
}

button { height: 40px; border: 0; border-radius: 20px; background: #171733c4; color: var(--cream) }
button:hover:enabled { background: #2f2f62 }

.score {
  display: flex;
  align-items: center;
  gap: 8px;
  height: 40px;
  margin: 0;
  padding: 0 16px;
  border-radius: 20px;
  background: #171733c4;
  color: var(--lamplight);
  font-weight: 600;
  white-space: nowrap;
}

.tools { display: flex; gap: 6px; margin-left: auto }
.tools button { width: 40px; padding: 0 }

/* The em in these widths is the room for words, which grows with the browser's font size. */
@media (max-width: calc(260px + 40em)) {
  header { gap: 6px; padding: 8px 10px 0 }
  h1 { font-size: 1.25rem }
}

/* A small phone on its side has no height for a second row, so the title takes two lines. */
@media (min-width: 561px) and (max-width: 660px) and (orientation: landscape) {
  h1 { font-size: 0.9rem; white-space: normal }
  .score { padding: 0 12px }
  .tools { gap: 3px }
}

/* On a phone, the title and the score have one row, and the buttons another. */
@media (max-width: calc(380px + 20em)) and (orientation: portrait), (max-width: calc(240px + 20em)) {
  header { display: grid; grid-template: "title title score" "today tools tools" / auto 1fr auto }
  h1 { grid-area: title }
  .score { grid-area: score; height: 30px; padding: 0 12px }
  .today { grid-area: today; justify-self: start }
  .tools { grid-area: tools; gap: 3px }

  /* The tools and the margins take 218 pixels, and a winter day's name wraps to fit the rest. */
  .today { max-width: calc(100vw - 218px); line-height: 1; white-space: normal }
  .today { height: auto; min-height: 36px; padding-block: 2px }
}

@media (max-width: 760px) {
  button { height: 36px; min-height: 0 }
  .tools button { width: 36px; min-width: 0 }
}

@media (max-width: calc(280px + 30em)) {
  .today small { display: none }
}

@media (max-width: calc(215px + 9em)) {
  .today { padding-inline: 10px }
  .today :global(svg) { display: none }
}

/* Where not even "Wednesday" fits beside the tools, the day has a row to itself. */
@media (max-width: calc(236px + 5.2em)) {
  header { grid-template: "title score" "today today" "tools tools" / 1fr auto }
  .today { max-width: none }
}
