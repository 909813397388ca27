.free { fill: #fff; fill-opacity: 0.16; cursor: pointer }
.free:hover { fill-opacity: 0.4 }

.to-move-to .free { fill-opacity: 0.3; stroke: #fff; stroke-width: 2 }
.to-move-to .free:hover { fill-opacity: 0.5 }

.preview, .held { pointer-events: none }
.preview rect { fill: #ffe9a8d9; stroke: #a4401f; stroke-width: 4; stroke-dasharray: 9 6 }
.preview text { fill: #6d2810; font-size: 19px; font-weight: 700; text-anchor: middle }

.held rect { fill: #1d2b3a80; stroke: #fffaf0; stroke-width: 3; stroke-dasharray: 9 6 }
.held text { fill: #fffaf0; stroke: #1d2b3a; stroke-width: 5; stroke-linejoin: round; paint-order: stroke; text-anchor: middle }
.held .caption { font-size: 14px }
.held .name { font-size: 19px; font-weight: 700 }

@media (max-width: 700px) {
  .preview text { translate: 0 6px; font-size: 36px }
  .held .caption { display: none }
  .held .name { translate: 0 -2px; font-size: 36px }
}
