.backdrop { position: absolute; inset: 0; width: 100%; height: 100%; color: var(--near) }
.stars { fill: #fff; opacity: var(--starlight) }
.sun { fill: var(--sun); translate: 800px var(--sun-level) }
.clouds { stroke: var(--sun); stroke-width: 9; stroke-linecap: round; opacity: 0.2 }
.far { fill: var(--far) }
.middle { fill: var(--middle) }
.strata { stroke: var(--far); stroke-width: 4; opacity: 0.3 }
.river { fill: var(--sun); opacity: 0.7 }
.near { fill: var(--near) }
.saguaro { fill: none; stroke: currentColor; stroke-width: 13; stroke-linecap: round }

.cowhand { width: 100%; overflow: visible; color: var(--ground) }
.ground { fill: var(--ground) }
.legs, .arms { fill: none; stroke-linecap: round; stroke-linejoin: round }
.legs { stroke: #27305c; stroke-width: 12 }
.arms { stroke: #3f9c98; stroke-width: 9 }
.shirt { fill: #4fb5ad }
.skin { fill: #dc9f72 }
.hat { fill: #f6e2b8 }
.bandanna { fill: #e5452f }
.head { transform-origin: 0 -96px; transition: rotate 0.2s }
.head.singing { rotate: -14deg }

.ripples path {
  fill: none;
  stroke: var(--paper);
  stroke-width: 3;
  stroke-linecap: round;
  animation: spread 0.9s linear infinite;
}

.ripples path:nth-child(2) { animation-delay: -0.3s }
.ripples path:nth-child(3) { animation-delay: -0.6s }

@keyframes spread { from { scale: 0.3 } to { scale: 1.6; opacity: 0 } }

@media (prefers-reduced-motion: reduce) {
  .ripples path { animation: none }
}
