@import "stet/look";

@palette { color: #ffc861; gray: cool }

:root {
  color-scheme: dark;
  --font-heading: "Iowan Old Style", "Palatino Linotype", Palatino, Georgia, "Liberation Serif", serif;
  --radius: 12px;
  --lamplight: #ffd479;
  --cream: #fff4dc;
  --haze: #bcbce0;
  --frost: #c9f1ff;
  --alarm: #ff7a70;

  /* The dark blues. A tile lies on a panel, and a pill floats over the sky in the top bar. */
  --ink: #171733;
  --midnight: #14152f;
  --night-sky: #1d1b4b;
  --panel: #1b1c3f;
  --tile: #282a56;
  --tile-cold: #1d2342;
  --tile-raised: #34376b;
  --pill: #171733c4;
  --pill-raised: #2f2f62;
}

body { background: var(--ink) }

.game {
  display: grid;
  grid-template: auto minmax(0, 1fr) auto / minmax(0, 1fr);
  height: 100dvh;
  overflow: clip;
  color: var(--cream);
}

.game > footer {
  z-index: 1;
  display: grid;
  align-content: center;
  gap: 8px;
  min-height: 96px;
  padding: 10px 16px;
  border-top: 1px solid #ffffff14;
  background: var(--midnight);
}

/*
 * A phone on its side has no height to spare, so the suppers go beside the town. CSS can't name a
 * query, so each sheet that means "a phone on its side" spells it just like this.
 */
@media (max-height: 500px) and (orientation: landscape) {
  .game { grid-template: auto minmax(0, 1fr) / minmax(0, 1fr) calc(9rem + 46px) }
  .game > header { grid-column: span 2 }
  .game > footer { margin: 8px 6px 6px 0; padding: 6px; border-radius: var(--radius) }
}

dialog { background: var(--panel); color: var(--cream) }
:is(dialog, footer) .row button:not(.primary, .ghost) { background-color: var(--tile-raised) }
dialog h2 { font: italic 600 1.6rem/1.2 var(--font-heading) }
dialog.wide-dialog { width: 680px; max-width: calc(100vw - 24px) }

/* The pictures lie on top of each other, and spill out behind the bars to fill the window. */
.scene { position: relative; touch-action: manipulation; user-select: none; -webkit-user-select: none }

.scene > svg {
  position: absolute;
  inset: 0;
  width: 100%;
  height: 100%;
  overflow: visible;
  will-change: transform;
}

.scene text { font-weight: 700; text-anchor: middle; font-variant-numeric: tabular-nums }

/* A pale shape needs a dark rim to stand out from the snow. */
.scene.winter { --rim: var(--ink) }

/* This has to outrank every `animation`, since each one sets the play state too. */
.scene.still :is(.child, .tag) * { animation-play-state: paused !important }

/* Each family's colors. */
.coral { --family: #ff7d6e; --skin: #f3c9a5 }
.sky { --family: #5fbcff; --skin: #a9714b }
.lime { --family: #a4e065; --skin: #e2ab7f }
.rose { --family: #ff9fd8; --skin: #bd8556 }
.violet { --family: #b49bff; --skin: #96603f }
.amber { --family: #ffab3d; --skin: #f8d8bd }
.mint { --family: #4fe0c4; --skin: #d9a070 }
.chalk { --family: #ecebf5; --skin: #efc79c }

/* Each circuit's color. */
.round { --circuit: #e3a877 }
.diamond { --circuit: #7cc4e6 }
.square { --circuit: #d594dc }
.triangle { --circuit: #93cf9c }

@media (prefers-reduced-motion: reduce) {
  * { animation: none !important }
}
