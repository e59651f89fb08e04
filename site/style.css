@import "stet/look";
@import "./layouts.css";

@palette { color: #ffd682; gray: cool }

/* These colors match the ones in src/paint/color.stet. */
:root {
  --space: #070914;
  --sunlight: #ffd682;
  --truth: #cda5ff;
  --rival: #ff8ad8;
  --fits: #68e2ae;
  --too-bright: #ff7d70;
  --too-dim: #70b0ff;

  --backdrop: #0b0e1d;
  --panel: #11152a;
  --hairline: #252b4a;
  --soft-text: #a3abcf;
  --stone: #857c7a;
  --radius: 10px;
  --stage-ring: 1px;
  --font-heading: "Iowan Old Style", "Palatino Linotype", Palatino, Georgia, serif;
}

body { background: var(--backdrop) }

.page { background: none }
.page > header { display: flex; align-items: center; gap: 4px }

h1 { margin: 0 auto 0 0; font-size: 1.6rem; font-weight: 500; color: var(--sunlight) }

main.shielded { pointer-events: none }

.bench {
  border-radius: 14px;
  background: var(--space);
  box-shadow: 0 0 0 var(--stage-ring) var(--hairline);
  cursor: crosshair;
  touch-action: none;
  user-select: none;
}

.bench.over-handle { cursor: grab }
.bench.cutting { cursor: grabbing }

.toolbar { display: flex; flex-wrap: wrap; align-items: center; gap: 2px }
.slices { margin: 0; margin-inline: auto 12px; white-space: nowrap }

dialog { border: 1px solid var(--hairline); background: var(--panel) }
dialog header { display: flex; justify-content: space-between; align-items: center }
dialog h2 { margin: 0; font: 500 1.5rem var(--font-heading) }
