.chart { display: block; flex: none; max-width: 100%; height: auto; overflow: visible }
.rule { stroke: currentColor; stroke-width: 0.6; opacity: 0.18 }
.contour { stroke: currentColor; stroke-width: 1.5; opacity: 0.5 }
rect { fill: var(--note); stroke: var(--ink); stroke-width: 1 }
text { fill: var(--ink); font-size: 12px; font-weight: 700; text-anchor: middle }

.note { transition: opacity 0.12s }
.unsung { opacity: 0; transition: none }
.note > * { transition: scale 0.15s }
.lit > * { scale: 1.25 }
.lit rect { stroke: #fff; filter: drop-shadow(0 0 4px var(--note)) }

.mark { fill: #fff9; stroke: var(--dark-rust); stroke-width: 1.5; stroke-dasharray: 4 2.5 }
.cross { stroke: var(--dark-rust); stroke-width: 2.2; stroke-linecap: round }
