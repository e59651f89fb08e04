.night {
  container-type: inline-size;
  display: grid;
  flex: 1 1 0;
  grid-template: auto minmax(0, 1fr) / minmax(0, 1fr);
  gap: 4px;
  min-height: 0;
  padding: 9px 12px 4px;
  border: 1px solid var(--hairline);
  border-radius: var(--panel-radius);
  transition: border-color 0.2s;
}

.seen { flex-grow: 2; min-height: 6rem; background: var(--panel) }
.watched { border-color: #5d5a63 }
.awaited { min-height: 6.75rem; border-style: dashed; color: var(--soft-text) }
.awaited > div { display: grid; place-content: center; justify-items: center; gap: 8px; text-align: center }

header { display: flex; align-items: baseline; gap: 8px; white-space: nowrap }
h3 { flex: none; margin: 0; font: 600 0.9rem var(--font-sans) }
small { overflow: hidden; color: var(--soft-text); text-overflow: ellipsis }
p { margin: 0; font-size: 0.85rem }

.count { flex: none; margin-inline-start: auto; font-variant-numeric: tabular-nums }
.count.fits { color: var(--fits) }

.misses { flex: none; font-variant-numeric: tabular-nums }
.too-bright { color: var(--too-bright) }
.too-dim { margin-inline-start: 0.2em; color: var(--too-dim) }

.night :global(canvas) { width: 100%; height: 100%; border-radius: 6px; cursor: pointer; touch-action: pan-y }

/* A narrow heading has fewer words, and then smaller ones. */
@container (max-width: 26.5rem) {
  .wordy { display: none }
}

@container (max-width: 20.5rem) {
  header { gap: 6px }
  header > * { font-size: 0.72rem }
}

@media (prefers-reduced-motion: no-preference) {
  .seen { animation: arrive 0.9s ease-out }
}

@keyframes arrive {
  from { opacity: 0; border-color: var(--sunlight) }
}
