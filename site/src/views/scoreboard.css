.scoreboard { display: grid; gap: 8px; padding: 0 2px 2px }

header { display: flex; justify-content: space-between; align-items: start; gap: 16px }
hgroup { gap: 0 }
h2 { margin: 0; font: 500 1.75rem / 1.15 var(--font-heading) }
p { margin: 0; color: var(--soft-text) }

.score { white-space: nowrap; font-variant-numeric: tabular-nums }
.score strong { font: 500 1.75rem / 1.15 var(--font-heading); color: var(--fits) }

.part-fitting { --tint: var(--fits); --mark: circle(45%) }
.part-too_bright { --tint: var(--too-bright); --mark: polygon(0 10%, 100% 10%, 50% 100%) }
.part-too_dim { --tint: var(--too-dim); --mark: polygon(0 90%, 100% 90%, 50% 0) }
.part-awaited { --tint: #39416b; --mark: inset(5%) }
.curve { --tint: var(--sunlight); --mark: inset(38% 0) }

.pips { display: flex; gap: 2px; height: 8px }
.pips i { flex: 1; border-radius: 2px; background: var(--tint) }

.legend {
  display: flex;
  flex-wrap: wrap;
  gap: 0 12px;
  margin: 0;
  padding: 0;
  list-style: none;
  color: var(--soft-text);
  font-size: 0.8rem;
  font-variant-numeric: tabular-nums;
  white-space: nowrap;
}

.legend li { display: flex; align-items: center; gap: 5px; margin: 0 }
.legend li::before { content: ""; width: 9px; height: 9px; background: var(--tint); clip-path: var(--mark) }
.legend .curve { margin-inline-start: auto }
.legend .curve::before { width: 18px }
.legend .rival { margin-inline-start: 0 }
.legend .rival::before { height: 0; border-top: 3px dotted var(--rival); background: none; clip-path: none }

@media (max-width: 68rem) {
  h2, .score strong { font-size: 1.35rem }
  p { font-size: 0.82rem }
  .pips { gap: 1px }
  .legend { gap: 0 10px; font-size: 0.72rem }
  .legend .curve:not(.rival) { display: none }
  .legend .rival { margin-inline-start: auto }
}

/* On an upright phone, the note goes beside the name. */
@media (orientation: portrait) and (min-width: 23.4rem) and (max-width: 36rem) {
  .scoreboard { gap: 2px; padding-bottom: 0 }
  header, hgroup { display: flex; flex-direction: row; align-items: center; gap: 8px }
  h2, .score strong { font-size: 1.1rem; white-space: nowrap }
  p { font-size: 0.68rem; line-height: 1.1 }
  .pips { height: 4px }
  .legend { gap: 0 6px; font-size: 0.68rem; line-height: 1.25 }
  .legend li { gap: 3px }
}
