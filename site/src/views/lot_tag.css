.lot-tag { cursor: pointer; outline: none }
.outline { fill: transparent; stroke: transparent; stroke-width: 4 }
.card { fill: #fffaf0; stroke: #0004; stroke-width: 1 }
text { fill: #33261a; font-size: 15px; text-anchor: middle }
.name { font-weight: 700 }
.estimate { font-style: italic }

.track, .turning { stroke: #0002; stroke-width: 3 }
.turning { stroke: #8a7a5c }
.turning.due { stroke: #e07b00 }

.drop { fill: #2a82d2; stroke: #fff; stroke-width: 1.5 }
.missed { fill: #b45f00; stroke: #fff; stroke-width: 1.5 }
.missed-count { fill: #fff; font-size: 12px; font-weight: 700 }

.ready .card { fill: #c9f2c7; stroke: #1e7a35; stroke-width: 2.5 }
.lot-tag:hover .outline { stroke: #fffa }
.selected .outline, .lot-tag:focus-visible .outline { stroke: #fff }
.selected .card, .lot-tag:focus-visible .card { stroke: #33261a; stroke-width: 2.5 }

/* On a phone the name takes the estimate's room. */
@media (max-width: 700px) {
  .name { translate: 0 19px; font-size: 38px }
  .estimate, .spare { display: none }
  .wide .card { scale: 1.6 1 }
  .drop, .missed, .missed-count { translate: 0 -4px }
  .wide .drop { translate: -18px 0 }
  .wide :is(.missed, .missed-count) { translate: 18px 0 }
}
