.cast { fill: #0003 }
.frame { stroke: #7b5530; stroke-width: 6; stroke-linejoin: round }
.divider { stroke: #7b5530; stroke-width: 3 }
.letter { fill: #27331a; font: 700 24px var(--font-heading); text-anchor: middle }
.furrows { stroke: #2b150566; stroke-width: 2.5; stroke-linecap: round }

.sheet { pointer-events: none }
.cloth { transition: transform 0.25s linear }
.cloth rect { fill: #3b86c9; opacity: 0.86 }
.cloth path { fill: none; stroke: #fff5; stroke-width: 2 }
.roll { fill: #2d6ca6 }

/* The pale edge keeps a letter readable against a tree, and at night. */
@media (max-width: 700px) {
  .letter { translate: -7px 18px; font-size: 44px; stroke: #fffaf0; stroke-width: 8; stroke-linejoin: round; paint-order: stroke }
}
