.shelf { width: min(44rem, 100vw - 2rem); max-width: none }

ul {
  display: grid;
  grid-template-columns: repeat(auto-fill, minmax(8.5rem, 1fr));
  gap: 10px;
  margin: 0;
  padding: 0;
  list-style: none;
}

li { margin: 0 }

li button {
  display: grid;
  justify-items: center;
  align-content: start;
  gap: 2px;
  width: 100%;
  height: 100%;
  padding: 14px 6px 12px;
  border: 1px solid var(--hairline);
  border-radius: 12px;
  background: var(--space);
  text-align: center;
}

li button:hover { border-color: var(--soft-text) }
li button[aria-current="true"] { border-color: var(--sunlight) }

li :global(svg) { width: 72px; height: 72px; margin-bottom: 6px }
li :global(polygon) { fill: #262b47; stroke: #4a527e; stroke-width: 4; stroke-linejoin: round }
small { color: var(--soft-text) }

li .carved :global(polygon) { fill: var(--stone); stroke: var(--sunlight) }
.carved small { color: var(--fits) }
