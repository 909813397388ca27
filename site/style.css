@import "stet/look";

@palette { color: #a4401f; gray: warm }

:root {
  --font-heading: "Iowan Old Style", "Palatino Linotype", Palatino, Georgia, "Liberation Serif", serif;
  --font-size: 14px;
  --radius: 10px;
  --paper: light-dark(#f6f0e4, #0d0b09);
  --water: light-dark(#1f6db3, #7dbcf2);
}

/* The top bar's height, which the desk keeps clear of. It takes a second row for its buttons if it's narrow,
   and a finger gets larger buttons and a tip. In a small window it scrolls away with the page. */
:root { --bar: 4rem }
@media (width < 80em) { :root { --bar: 6.4rem } }
@media (any-pointer: coarse) { :root { --bar: 5.4rem } }
@media (any-pointer: coarse) and (width < 80em) { :root { --bar: 8.8rem } }
@media (max-width: 700px), (max-height: 260px) { :root { --bar: 0rem } }

html, body { background: var(--paper) }

.console {
  display: grid;
  gap: 14px;
  max-width: 1500px;
  margin-inline: auto;
  padding: 10px 20px;
}

.workspace {
  display: grid;
  grid-template: "scene desk" auto "crew desk" auto "records desk" 1fr / minmax(0, 1fr) 370px;
  gap: 12px;
  align-items: start;
}

/* The desk stays in view, so that a record which is opened from far down the page can be seen. */
.desk {
  position: sticky;
  top: calc(var(--bar) + 4px);
  display: grid;
  grid-area: desk;
  grid-template-columns: minmax(0, 1fr);
  gap: 12px;
  max-height: calc(100dvh - var(--bar) - 14px);
  overflow-y: auto;
  scrollbar-width: thin;
}

.scene { grid-area: scene; overflow: hidden; border-radius: var(--radius); box-shadow: 0 1px 4px #0003 }

/* This fills the frame, and keeps the buttons that zoom the map from hiding a bed. */
.above-buttons { width: 100vw; max-width: 100%; padding-bottom: 48px }

@media (max-width: 980px) {
  .console { padding-inline: 10px }
  .workspace { grid-template: "scene" "desk" "crew" "records" / minmax(0, 1fr) }
  .desk { position: static; max-height: none; overflow: visible }
}

/* Each worker wears one color, on the map and wherever they're named. */
[data-hand="almaz"] { --hand: #c2306b }
[data-hand="tolosa"] { --hand: #0d7a78 }
[data-hand="chaltu"] { --hand: #6746c3 }

.panel {
  padding: 12px 14px;
  border: 1px solid var(--border);
  border-radius: var(--radius);
  background: var(--background);
}

[role="menuitem"] small { margin-inline-start: auto; padding-inline-start: 1.2em; color: var(--muted-foreground) }

.card-stack { display: grid; grid-template-columns: minmax(0, 1fr); align-content: start; gap: 10px }
.card-stack :is(h2, h3, p) { margin: 0 }
.card-stack > header { display: flex; align-items: center; justify-content: space-between; gap: 6px }
.card-stack h2 { display: flex; align-items: center; gap: 0.4em; font-size: 1.25rem }
.card-stack small:not(.success, .warning, .danger) { color: var(--muted-foreground) }

/* An opened panel is scrolled to 6px below the top bar. Its heading is further down by the panel's
   border and padding, which are 1px and 12px, so scrolling to that has to leave 19px. */
.card-stack[tabindex] { outline: none; scroll-margin-top: calc(var(--bar) + 6px) }
#opened { scroll-margin-top: calc(var(--bar) + 19px) }

/* In charts, a trial's two lots are told apart by these. */
[data-arm="control"] { --arm: light-dark(#a4401f, #f29a72) }
[data-arm="treatment"] { --arm: light-dark(#17695c, #62cdb9) }

.toasts { --toasts-inset: auto auto 1rem 1rem }
