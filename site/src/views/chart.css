.chart { display: block; width: 100% }
.range { fill: var(--success-mark); opacity: 0.2 }
.grid { stroke: var(--border) }
text { fill: var(--muted-foreground); font-size: 10px }
.percent { text-anchor: end }
.day { text-anchor: middle }

.margin { fill: var(--arm); opacity: 0.18 }
.estimate { fill: none; stroke: var(--arm); stroke-width: 1.5; stroke-dasharray: 3 2 }
.truth { fill: none; stroke: var(--foreground) }
.reading { fill: var(--arm); stroke: var(--background) }
.wetting { fill: var(--water) }
.missed { stroke: var(--arm); stroke-width: 1.5; stroke-linecap: round }

.legend { display: flex; flex-wrap: wrap; gap: 0 12px; margin: 0; padding: 0; list-style: none }
.legend li { margin: 0; color: var(--muted-foreground); font-size: 0.78rem }
.legend li::before { margin-inline-end: 0.35em; font-weight: 700 }
.measured::before { content: "●" }
.estimated::before { content: "- -" }
.unturned::before { content: "×" }

.wet::before {
  content: "";
  display: inline-block;
  width: 7px;
  height: 7px;
  border-radius: 0 50% 50%;
  background: var(--water);
  rotate: 45deg;
}
