section { border-top: 4px solid var(--success-mark) }
h2 :global(svg) { color: var(--success) }
