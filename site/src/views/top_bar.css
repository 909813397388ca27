header {
  position: sticky;
  top: 0;
  z-index: 2;
  display: flex;
  flex-wrap: wrap;
  align-items: center;
  gap: 6px 22px;
  margin: -8px;
  padding: 8px;
  background: var(--paper);
}

hgroup { margin-inline-end: auto }
h1 { margin: 0; font-size: 1.65rem; line-height: 1.1 }
hgroup p { margin: 0; color: var(--muted-foreground); font-size: 0.8rem }

.clock { display: flex; align-items: baseline; gap: 8px; margin: 0; font-variant-numeric: tabular-nums }
.clock strong { font-size: 1.6rem; line-height: 1 }
.clock span { min-width: 5.6em; color: var(--muted-foreground) }

.controls { display: flex; flex-wrap: wrap; align-items: center; gap: 6px }
.run { min-width: 6.2em }

@media (max-width: 700px) {
  header { position: static }
  .controls { width: 100% }
  .segmented { order: 1; width: 100% }
  .run, .segmented button { flex: 1 }
}
