.tray { --kept-height: 2.5rem; display: flex; flex: none; align-items: center; gap: 4px; outline: none }
button { outline-offset: -2px }
.stones { display: flex; flex: 1; min-width: 0; align-items: center; gap: 4px; min-height: var(--kept-height) }
p { margin: 0; color: var(--soft-text); font-size: 0.8rem; line-height: 1.25 }

.kept {
  display: flex;
  flex: 0 1 auto;
  align-items: center;
  gap: 4px;
  box-sizing: border-box;
  width: 5.5rem;
  min-width: 0;
  height: var(--kept-height);
  padding: 0 3px;
  border: 1px solid var(--hairline);
  border-radius: 10px;
  background: var(--panel);
  font-size: 0.72rem;
  font-variant-numeric: tabular-nums;
  line-height: 1.15;
  text-align: start;
  white-space: normal;
}

.kept:hover { border-color: var(--soft-text) }
.kept :global(svg) { flex: none; width: 1.7rem; height: 1.7rem }
.kept :global(polygon) { fill: var(--stone) }

.kept[aria-pressed="true"] { border: 2px dotted var(--rival); padding: 0 2px; color: var(--rival) }

.offers { display: flex; gap: 4px }
