.victory { display: flex; justify-content: space-between; align-items: center; gap: 16px }
h3 { margin: 0; font: 500 1.4rem / 1.25 var(--font-heading); color: var(--fits) }
p { margin: 0; color: var(--soft-text); line-height: 1.35 }
button { flex: none }
.truth { color: var(--truth) }
