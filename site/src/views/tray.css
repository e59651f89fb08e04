.tray { display: flex; flex: none; align-items: center; gap: 4px; outline: none }
button { outline-offset: -2px }
.stones { display: flex; flex: 1; min-width: 0; align-items: center; gap: 4px; min-height: 2.5rem }
p { margin: 0; color: var(--soft-text); font-size: 0.8rem; line-height: 1.25 }

.kept {
  display: flex;
  flex: 0 1 auto;
  align-items: center;
  gap: 4px;
  box-sizing: border-box;
  width: 5.5rem;
  min-width: 0;
  height: 2.5rem;
  padding: 0 3px;
  border: 1px solid var(--hairline);
  border-radius: 10px;
  background: var(--panel);
  font-size: 0.72rem;
  font-variant-numeric: tabular-nums;
  line-height: 1.15;
  text-align: start;
  white-space: normal;
}

.kept:hover { border-color: var(--soft-text) }
.kept :global(svg) { flex: none; width: 1.7rem; height: 1.7rem }
.kept :global(polygon) { fill: #857c7a }

.kept[aria-pressed="true"] { border: 2px dotted var(--rival); padding: 0 2px; color: var(--rival) }

.offers { display: flex; gap: 4px }

/* Where one row won't do, there are always two, so that Use and Discard come without a jump. */
@media (max-width: 36rem), (orientation: landscape) and (max-width: 73rem) {
  .tray { flex-wrap: wrap; justify-content: space-between }
  .stones { flex-basis: 100%; order: -1 }
  .keep, .offers button { height: 2rem; min-height: 0; padding-inline: 8px; font-size: 0.8rem }
}

/* The graphs may run off an upright screen, so this goes before them. */
@media (orientation: portrait) {
  .tray { order: -1 }
}

/* It's a column beside the stage, which style.css leaves room for. */
@media (orientation: portrait) and (min-width: 23.4rem) and (max-width: 36rem) {
  .tray { position: absolute; top: 0; right: 0; width: 5.125rem; flex-wrap: nowrap }
  .tray, .stones, .offers { flex-direction: column; align-items: stretch; gap: 3px }
  .stones { flex: none; order: 0 }
  .kept { width: auto; height: 2.25rem }
  .keep, .offers button { height: 1.9rem }
  p { font-size: 0.72rem; text-align: center }
}
