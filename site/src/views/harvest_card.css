section { border-top: 4px solid var(--primary) }
h2 :global(svg) { color: var(--primary-text) }
header { flex-wrap: wrap }
.segmented { flex-wrap: wrap }

.field { display: grid; grid-template-columns: 3.4em minmax(0, 1fr); align-items: center }
.field button { flex: 1 }
.alert { padding: 6px 10px }
