svg { display: block; width: 100%; user-select: none }

.map-rank circle { fill: #1f5f9c; stroke: #fff; stroke-width: 2.5 }
.map-rank text { fill: #fff; font-size: 17px; font-weight: 700; text-anchor: middle }

@media (max-width: 700px) {
  .map-rank circle { translate: -7px -8px; scale: 1.5 }
  .map-rank text { translate: -7px -1px; font-size: 36px }
}
