.scoreboard { display: grid; gap: 8px; padding: 0 2px 2px }

header { display: flex; justify-content: space-between; align-items: start; gap: 16px }
hgroup { gap: 0 }
h2 { margin: 0; font: 500 1.75rem / 1.15 var(--font-heading) }
p { margin: 0; color: var(--soft-text) }

.score { white-space: nowrap; font-variant-numeric: tabular-nums }
.score strong { font: 500 1.75rem / 1.15 var(--font-heading); color: var(--fits) }

.part-fitting { --tint: var(--fits); --mark: circle(45%) }
.part-too_bright { --tint: var(--too-bright); --mark: polygon(0 10%, 100% 10%, 50% 100%) }
.part-too_dim { --tint: var(--too-dim); --mark: polygon(0 90%, 100% 90%, 50% 0) }
.part-awaited { --tint: #39416b; --mark: inset(5%) }
.curve { --tint: var(--sunlight); --mark: inset(38% 0) }

.pips { display: flex; gap: 2px; height: 8px }
.pips i { flex: 1; border-radius: 2px; background: var(--tint) }

.legend {
  display: flex;
  flex-wrap: wrap;
  gap: 0 12px;
  margin: 0;
  padding: 0;
  list-style: none;
  color: var(--soft-text);
  font-size: 0.8rem;
  font-variant-numeric: tabular-nums;
  white-space: nowrap;
}

.legend li { display: flex; align-items: center; gap: 5px; margin: 0 }
.legend li::before { content: ""; width: 9px; height: 9px; background: var(--tint); clip-path: var(--mark) }
.legend .curve { margin-inline-start: auto }
.legend .curve::before { width: 18px }
.legend .rival { margin-inline-start: 0 }
.legend .rival::before { height: 0; border-top: 3px dotted var(--rival); background: none; clip-path: none }
