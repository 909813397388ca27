.wet { color: var(--water) }
.ghost { margin-top: 8px }
