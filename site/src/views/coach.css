.coach {
  display: grid;
  align-content: safe center;
  gap: 2px 16px;
  box-sizing: border-box;
  overflow: auto;
  padding: 6px 16px;
  border: 1px solid var(--hairline);
  border-radius: var(--panel-radius);
  background: var(--panel);
}

h3 { margin: 0; font: 600 1rem / 1.35 var(--font-sans) }
p { margin: 0; color: var(--soft-text); line-height: 1.35; font-variant-numeric: tabular-nums }

.verdict-fits { color: var(--fits) }
.verdict-too_bright { color: var(--too-bright) }
.verdict-too_dim { color: var(--too-dim) }
.truth { color: var(--truth) }
.loss { color: var(--sunlight) }

/* A close call's figures can take a line more, in a panel that mustn't grow. */
.coach.crowded { padding-block: 2px; row-gap: 1px }
.coach.crowded > :is(h3, p) { line-height: 1.2 }
