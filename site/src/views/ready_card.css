section { border-top: 4px solid var(--success-mark) }
h2 :global(svg) { color: var(--success) }

.stale { border-top-color: var(--warning-mark) }
.stale h2 :global(svg) { color: var(--warning) }
.stale .row { justify-content: space-between }
