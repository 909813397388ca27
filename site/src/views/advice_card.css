section { border-top: 4px solid var(--primary) }
h2 :global(svg) { color: var(--primary-text) }

.advice { display: flex; align-items: center; justify-content: space-between; gap: 8px }
.advice p { display: grid; line-height: 1.3 }
.advice button { flex: none }
