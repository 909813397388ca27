.sky { position: relative }
svg { display: block; width: 100%; margin-bottom: -1px }

p {
  position: absolute;
  top: 8px;
  left: 10px;
  margin: 0;
  padding: 3px 11px;
  border-radius: 99px;
  background: #fffaf0e6;
  color: #33261a;
  font-weight: 600;
}

.glow { fill: #f7a967 }
.sun { fill: #ffe17a }
.gloom { fill: #66717f }
.cloud { opacity: 0.93; transition: transform 0.6s linear }
.far-hills { fill: #6f917f }
.near-hills { fill: #55794b }
.stars { fill: #fff }

.weather { pointer-events: none }
.overcast { fill: #273446 }
.night { fill: #0b1233 }

.rain { stroke: #e5f1ffa6; stroke-width: 1.6; stroke-dasharray: 18 72; animation: fall 0.16s linear infinite }

/* This moves each streak along itself by one dash and its gap, so that the loop has no seam. */
@keyframes fall {
  to { transform: translate(-25.2px, 86.4px) }
}

@media (prefers-reduced-motion: reduce) {
  .rain { animation: none }
}

@media (max-width: 700px) {
  p { top: 4px; left: 4px; font-size: 0.75rem }
}
