/* All that depends on the window's size or shape. There are five layouts, and a rem is 16 pixels
   unless the browser's font is larger.

   Layout         Window                           What's where
   wide           landscape, over 34rem tall       The stage, the coach and the tools are on the
                                                   left, and the record is on the right.
   low            landscape, up to 34rem tall      As wide, but the coach is over the record.
   upright        portrait, over 36rem wide        It's one column, which scrolls under the stage
                                                   and the coach.
   phone          portrait, 23.4rem to 36rem wide  The kept stones are beside the stage, and the
                                                   graphs share the rest of the screen.
   small phone    portrait, under 23.4rem wide     As upright, but packed closer.

   Later rules build on earlier ones. The other sheets come after this one, so a selector here starts
   with `main` or `.page` to outweigh theirs. src/layout/screens.tests names each width and height
   that's used here, and fails if they differ. */

/* ---- The wide layout, which the others start from ---- */

/* The coach's height is fixed, so that the stage never changes size under the pointer. */
:root { --coach-height: 6.25rem; --panel-radius: 14px }

.page {
  display: grid;
  grid-template-rows: auto minmax(0, 1fr);
  gap: 12px;
  box-sizing: border-box;
  max-width: 110rem;
  height: 100dvh;
  min-height: 38rem;
  margin: auto;
  padding: 12px 20px 16px;
}

main {
  display: grid;
  grid-template:
    "bench record" minmax(0, 1fr)
    "coach record" auto
    "tools record" auto / minmax(0, 11fr) minmax(0, 9fr);
  gap: 8px 20px;
  padding: 0;
}

.bench { grid-area: bench; width: 100%; height: 100% }
.coach { grid-area: coach; height: var(--coach-height) }
.toolbar { grid-area: tools }
.record { grid-area: record; display: flex; flex-direction: column; gap: 10px; min-height: 0 }

@media (orientation: landscape) {
  .record { overflow-y: auto }

  /* The stage gets the height that the toolbar leaves, so no words that change may decide whether that wraps. */
  main .slices { min-width: 5em; text-align: end }
  main .pause { width: 3em; text-align: start }
}

/* ---- What gives way in any layout, as the window narrows ----
   In landscape, a part has only about half of the width, so it gives way sooner. */

/* The tools get closer, and then smaller. Then a button whose icon is well known shows only that. */
@media (max-width: 86rem) {
  main .toolbar button { padding-inline: 8px }
}

@media (max-width: 48rem), (orientation: landscape) and (max-width: 79rem), (pointer: coarse) {
  main .toolbar { font-size: 0.8rem }
  main .toolbar button { padding-inline: 8px; font-size: inherit }
}

@media (max-width: 40rem), (orientation: landscape) and (max-width: 68rem) {
  main .slices { margin-inline-end: 0 }
  .page .optional { position: absolute; width: 1px; overflow: hidden; clip-path: inset(50%) }
}

/* The coach and the scoreboard get smaller words. */
@media (max-width: 68rem) {
  main .coach { padding-inline: 12px; font-size: 0.82rem }
  main .coach > h3 { font-size: 0.9rem }
  main .victory { gap: 8px }
  main .victory h3 { font-size: 1.1rem }

  main .scoreboard :is(h2, strong) { font-size: 1.35rem }
  main .scoreboard p { font-size: 0.82rem }
  main .pips { gap: 1px }
  main .legend { gap: 0 10px; font-size: 0.72rem }
  main .legend .curve:not(.rival) { display: none }
  main .legend .rival { margin-inline-start: auto }
}

/* A narrower coach needs more lines. */
@media (orientation: landscape) and (max-width: 68rem) {
  :root { --coach-height: 6.875rem }
}

@media (max-width: 36rem) {
  :root { --coach-height: 7.25rem }
}

@media (max-width: 23rem), (orientation: landscape) and (max-width: 46rem) {
  :root { --coach-height: 9.25rem }
}

/* Where the kept stones need two rows, there are always two, so that Use and Discard come without a jump. */
@media (max-width: 36rem), (orientation: landscape) and (max-width: 73rem) {
  main .tray { flex-wrap: wrap; justify-content: space-between }
  main .stones { flex-basis: 100%; order: -1 }
  main .keep, main .offers button { height: 2rem; min-height: 0; padding-inline: 8px; font-size: 0.8rem }
}

/* ---- Every layout but the wide one ---- */

/* The graphs have a height of their own, and scroll. */
@media (orientation: portrait), (max-height: 34rem) {
  .page h1 { font-size: 1.2rem }
  main .night { flex: none; padding-inline: 8px }
  main .seen { height: max(9rem, 18svh) }

  /* In a font that's much wider, the words take a second line and aren't cut off. */
  main .night small { white-space: normal }
}

/* ---- The low layout ---- */

@media (orientation: landscape) and (max-height: 34rem) {
  .page { min-height: 0; gap: 4px; padding: 4px 10px }

  main {
    grid-template:
      "bench coach" auto
      "bench record" minmax(0, 1fr)
      "tools record" auto / minmax(0, 1fr) minmax(0, 1fr);
    gap: 4px 10px;
  }
}

/* ---- The upright layout, and both phones' ---- */

/* The stage stays in view while the graphs scroll under it. The kept stones go before the graphs,
   which may run off the screen. */
@media (orientation: portrait) {
  :root { --stage-height: 38svh }
  .page { height: auto; gap: 6px; padding: 6px 10px 16px }
  main { display: flex; flex-direction: column; gap: 6px }

  .bench { position: sticky; top: 0; z-index: 1; height: var(--stage-height) }
  .toolbar { order: 1 }
  .coach { order: 2 }
  .record { order: 3 }
  .tray { order: -1 }
}

/* So does the coach, if that leaves room for a graph. What takes the focus scrolls clear of both. */
@media (orientation: portrait) and (min-height: 30rem) {
  .coach { position: sticky; top: calc(var(--stage-height) + var(--stage-ring)); z-index: 1 }
  :is(.toolbar, .record) * { scroll-margin-block: calc(var(--stage-height) + var(--coach-height) + 6px) 6px }
}

/* ---- Both phones ---- */

@media (orientation: portrait) and (max-width: 36rem) {
  :root { --stage-height: max(13.5rem, 31.5svh) }
  .page { gap: 0; padding-block: 2px 4px }
  .page > header button { height: 2rem; min-height: 0 }
  main, .record { gap: 3px }
}

/* Here and in the low layout, the tools' names go under their icons, so that they make one row. */
@media (orientation: portrait) and (max-width: 36rem), (orientation: landscape) and (max-height: 34rem) {
  main .toolbar { gap: 0; justify-content: space-between; font-size: 0.68rem }
  main .toolbar button { flex-direction: column; gap: 1px; min-width: 2rem; min-height: 2rem; padding: 0 2px; line-height: 1 }
  main .slices { min-width: 4em; margin: 0; text-align: end }
}

/* ---- The phone layout ---- */

@media (orientation: portrait) and (min-width: 23.4rem) and (max-width: 36rem) {
  :root { --coach-height: 5.875rem; --tray-width: 5.125rem; --panel-radius: 10px }
  .page { height: 100svh; min-height: 41rem }
  main { position: relative }
  main > * { flex: none }
  .record { flex: 1 }

  /* The kept stones are a column beside the stage. */
  .bench { width: calc(100% - var(--tray-width) - 0.25rem) }
  main .tray { position: absolute; top: 0; right: 0; width: var(--tray-width); flex-wrap: nowrap }
  main :is(.tray, .stones, .offers) { flex-direction: column; align-items: stretch; gap: 3px }
  main .stones { flex: none; order: 0 }
  main .kept { width: auto; height: 2.25rem }
  main .keep, main .offers button { height: 1.9rem }
  main .tray p { font-size: 0.72rem; text-align: center }

  /* Smaller words leave room for three graphs. */
  main .coach { padding: 3px 10px; gap: 1px; font-size: 0.76rem }
  main .coach > h3 { font-size: 0.84rem }
  main .coach > :is(h3, p) { line-height: 1.25 }

  /* The moon's note goes beside its name. */
  main .scoreboard { gap: 2px; padding-bottom: 0 }
  main .scoreboard :is(header, hgroup) { display: flex; flex-direction: row; align-items: center; gap: 8px }
  main .scoreboard :is(h2, strong) { font-size: 1.1rem; white-space: nowrap }
  main .scoreboard p { font-size: 0.68rem; line-height: 1.1 }
  main .pips { height: 4px }
  main .legend { gap: 0 6px; font-size: 0.68rem; line-height: 1.25 }
  main .legend li { gap: 3px }

  /* The nights share the height that's left, and those to come take little. */
  main .night { gap: 0; padding-block: 1px 0 }
  main .seen { flex: 1 1 0; height: auto; min-height: 4.75rem }
  main .awaited { min-height: 0; padding-bottom: 3px }
  main .awaited > div { display: flex; justify-content: space-between; align-items: center; text-align: start }
  main .awaited button { flex: none }
  main .night :is(h3, p, small) { font-size: 0.72rem; line-height: 0.95rem }
}
