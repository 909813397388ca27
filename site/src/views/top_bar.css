header {
  position: sticky;
  top: 0;
  z-index: 2;
  display: flex;
  flex-wrap: wrap;
  align-items: center;
  gap: 6px 22px;
  min-height: var(--bar);
  margin: -8px;
  padding: 8px;
  background: var(--paper);
}

hgroup { flex: 1 1 20rem }
h1 { margin: 0; font-size: 1.65rem; line-height: 1.1 }
hgroup p { margin: 0; color: var(--muted-foreground); font-size: 0.8rem }

.clock { display: flex; align-items: baseline; gap: 8px; margin: 0; font-variant-numeric: tabular-nums }
.clock strong { font-size: 1.6rem; line-height: 1 }
.clock span { min-width: 5.6em; color: var(--muted-foreground) }

.controls { display: flex; flex-wrap: wrap; align-items: center; gap: 6px }
.run { min-width: 6.2em }

/* A finger can't rest on a button for its tip, so this one is written out, as wide as the buttons. */
#take-back-tip { display: none; order: 2; width: 100%; contain: inline-size; color: var(--muted-foreground) }

@media (any-pointer: coarse), (max-width: 700px) {
  #take-back-tip { display: block }
}

/* These are the windows in which style.css leaves no room for it. */
@media (max-width: 700px), (max-height: 260px) {
  header { position: static }
}

@media (max-width: 700px) {
  .controls { width: 100% }
  .controls > button:not(.icon) { flex: 1 0 30%; gap: 4px; padding-inline: 2px; font-size: min(1rem, 4vw) }
  .segmented, .controls .icon { order: 1 }
  .segmented, .segmented button { flex: 1 }
}
