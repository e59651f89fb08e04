@import "stet/look";

@palette { color: #ffd682; gray: cool }

/* These colors match the ones in src/paint/color.stet. */
:root {
  --space: #070914;
  --sunlight: #ffd682;
  --truth: #cda5ff;
  --rival: #ff8ad8;
  --fits: #68e2ae;
  --too-bright: #ff7d70;
  --too-dim: #70b0ff;

  --backdrop: #0b0e1d;
  --panel: #11152a;
  --hairline: #252b4a;
  --soft-text: #a3abcf;
  --radius: 10px;
  --font-heading: "Iowan Old Style", "Palatino Linotype", Palatino, Georgia, serif;
}

body { background: var(--backdrop) }

.page {
  display: grid;
  grid-template-rows: auto minmax(0, 1fr);
  gap: 12px;
  box-sizing: border-box;
  max-width: 110rem;
  height: 100dvh;
  min-height: 38rem;
  margin: auto;
  padding: 12px 20px 16px;
  background: none;
}

.page > header { display: flex; align-items: center; gap: 4px }

h1 { margin: 0 auto 0 0; font-size: 1.6rem; font-weight: 500; color: var(--sunlight) }

main {
  display: grid;
  grid-template:
    "bench record" minmax(0, 1fr)
    "coach record" auto
    "tools record" auto / minmax(0, 11fr) minmax(0, 9fr);
  gap: 8px 20px;
  padding: 0;
}

main.shielded { pointer-events: none }

.bench {
  grid-area: bench;
  width: 100%;
  height: 100%;
  border-radius: 14px;
  background: var(--space);
  box-shadow: 0 0 0 1px var(--hairline);
  cursor: crosshair;
  touch-action: none;
  user-select: none;
}

.bench.over-handle { cursor: grab }
.bench.cutting { cursor: grabbing }

.toolbar { grid-area: tools; display: flex; flex-wrap: wrap; align-items: center; gap: 2px }
.slices { margin: 0; margin-inline: auto 12px; white-space: nowrap }

/* The stage gets the height that the toolbar leaves, so no words that change may decide whether that wraps. */
@media (orientation: landscape) {
  .slices { min-width: 5em; text-align: end }
  .pause { width: 3em; text-align: start }
}

.record { grid-area: record; display: flex; flex-direction: column; gap: 10px; min-height: 0 }

@media (orientation: landscape) {
  .record { overflow-y: auto }
}

dialog { border: 1px solid var(--hairline); background: var(--panel) }
dialog header { display: flex; justify-content: space-between; align-items: center }
dialog h2 { margin: 0; font: 500 1.5rem var(--font-heading) }

@media (max-width: 86rem) {
  .toolbar button { padding-inline: 8px }
}

@media (max-width: 48rem), (orientation: landscape) and (max-width: 79rem), (pointer: coarse) {
  .toolbar { font-size: 0.8rem }
  .toolbar button { padding-inline: 8px; font-size: inherit }
}

/* Where there's little room, a button whose icon is well known shows only that. */
@media (max-width: 40rem), (orientation: landscape) and (max-width: 68rem) {
  .slices { margin-inline-end: 0 }
  .optional { position: absolute; width: 1px; overflow: hidden; clip-path: inset(50%) }
}

/* On an upright screen, the stage stays in view while the graphs scroll under it. */
@media (orientation: portrait) {
  :root { --stage-height: 38svh }
  .page { height: auto; gap: 6px; padding: 6px 10px 16px }
  h1 { font-size: 1.2rem }
  main { display: flex; flex-direction: column; gap: 6px }

  .bench { position: sticky; top: 0; z-index: 1; height: var(--stage-height) }
  .toolbar { order: 1 }
  .coach { order: 2 }
  .record { order: 3 }
}

/* So does the coach, if that leaves room for a graph. What takes the focus scrolls clear of both. */
@media (orientation: portrait) and (min-height: 30rem) {
  .coach { position: sticky; top: calc(var(--stage-height) + 1px); z-index: 1 }
  :is(.toolbar, .record) * { scroll-margin-block: calc(var(--stage-height) + var(--coach-height) + 6px) 6px }
}

/* An upright phone packs it all closer. */
@media (orientation: portrait) and (max-width: 36rem) {
  :root { --stage-height: max(13.5rem, 31.5svh) }
  .page { gap: 0; padding-block: 2px 4px }
  .page > header button { height: 2rem; min-height: 0 }
  main, .record { gap: 3px }
}

/* On a phone, either way up, the tools' names go under their icons, so that they make one row. */
@media (orientation: portrait) and (max-width: 36rem), (orientation: landscape) and (max-height: 34rem) {
  .toolbar { gap: 0; justify-content: space-between; font-size: 0.68rem }
  .toolbar button { flex-direction: column; gap: 1px; min-width: 2rem; min-height: 2rem; padding: 0 2px; line-height: 1 }
  .slices { min-width: 4em; margin: 0; text-align: end }
}

/* From 375 pixels, the kept stones stand beside the stage, and the graphs share the rest of the screen. */
@media (orientation: portrait) and (min-width: 23.4rem) and (max-width: 36rem) {
  .page { height: 100svh; min-height: 41rem }
  main { position: relative }
  main > * { flex: none }
  .bench { width: calc(100% - 5.375rem) }
  .record { flex: 1 }
}

/* On a phone that's on its side, the coach moves over and the graphs scroll beside the stage. */
@media (orientation: landscape) and (max-height: 34rem) {
  .page { min-height: 0; gap: 4px; padding: 4px 10px }
  h1 { font-size: 1.2rem }

  main {
    grid-template:
      "bench coach" auto
      "bench record" minmax(0, 1fr)
      "tools record" auto / minmax(0, 1fr) minmax(0, 1fr);
    gap: 4px 10px;
  }
}
