/* The height is fixed, so that the stage never changes size under the pointer. style.css reads it too. */
:global(:root) { --coach-height: 6.25rem }

.coach {
  grid-area: coach;
  display: grid;
  align-content: safe center;
  gap: 2px 16px;
  box-sizing: border-box;
  height: var(--coach-height);
  overflow: auto;
  padding: 6px 16px;
  border: 1px solid var(--hairline);
  border-radius: 14px;
  background: var(--panel);
}

h3 { margin: 0; font: 600 1rem / 1.35 var(--font-sans) }
p { margin: 0; color: var(--soft-text); line-height: 1.35; font-variant-numeric: tabular-nums }

.verdict-fits { color: var(--fits) }
.verdict-too_bright { color: var(--too-bright) }
.verdict-too_dim { color: var(--too-dim) }
.truth { color: var(--truth) }
.loss { color: var(--sunlight) }

@media (max-width: 68rem) {
  .coach { padding-inline: 12px; font-size: 0.82rem }
  h3 { font-size: 0.9rem }
}

/* A narrower panel needs more lines. On a wide screen, it has only about half of the width. */
@media (orientation: landscape) and (max-width: 68rem) {
  :global(:root) { --coach-height: 6.875rem }
}

@media (max-width: 36rem) {
  :global(:root) { --coach-height: 7.25rem }
}

@media (max-width: 23rem), (orientation: landscape) and (max-width: 46rem) {
  :global(:root) { --coach-height: 9.25rem }
}

/* On an upright phone, smaller words leave room for three graphs. */
@media (orientation: portrait) and (min-width: 23.4rem) and (max-width: 36rem) {
  :global(:root) { --coach-height: 5.875rem }
  .coach { padding: 3px 10px; gap: 1px; border-radius: 10px; font-size: 0.76rem }
  h3 { font-size: 0.84rem }
  h3, p { line-height: 1.25 }
}

/* A close call's figures can take a line more, in a panel that mustn't grow. */
.coach.crowded { padding-block: 2px; row-gap: 1px }
.crowded h3, .crowded p { line-height: 1.2 }
