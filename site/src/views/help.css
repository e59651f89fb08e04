.help { width: min(36rem, 100vw - 2rem); max-width: none }
p, li { color: var(--soft-text) }
strong { color: var(--foreground) }
li::marker { color: var(--sunlight) }
li + li { margin-top: 6px }
