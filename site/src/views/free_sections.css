.free { fill: #fff; fill-opacity: 0.16; cursor: pointer }
.free:hover { fill-opacity: 0.4 }

.preview { pointer-events: none }
.preview rect { fill: #ffe9a8d9; stroke: #a4401f; stroke-width: 4; stroke-dasharray: 9 6 }
.preview text { fill: #6d2810; font-size: 19px; font-weight: 700; text-anchor: middle }

@media (max-width: 700px) {
  .preview text { translate: 0 6px; font-size: 36px }
}
