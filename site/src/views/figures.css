.worker, .route { pointer-events: none }
.route { fill: none; stroke: var(--hand); stroke-width: 4; stroke-dasharray: 0 10; stroke-linecap: round }
.cast { fill: #0003 }
.shirt { fill: var(--hand); stroke: #fff; stroke-width: 2 }
.head { fill: #5d3a22 }
.hat { fill: #f0d58a; stroke: #8a6c3a }
.meter { fill: #d7f5c4; stroke: #222; stroke-width: 3 }
.rake { fill: none; stroke: #3b2a18; stroke-width: 3; stroke-linecap: round }
text { fill: #fff; font-size: 14px; font-weight: 700; text-anchor: middle }

@media (prefers-reduced-motion: no-preference) {
  .busy .rake { animation: sweep 0.3s ease-in-out infinite alternate }
}

@keyframes sweep {
  to { rotate: -35deg }
}
