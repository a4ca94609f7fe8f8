.hideout { width: 100%; overflow: visible; color: var(--ground) }
.ground, .dark { fill: var(--ground) }
.boulder { fill: color-mix(in srgb, var(--near) 60%, var(--ground)) }
.boulder-face { fill: var(--far); opacity: 0.35 }
.fur { fill: #d9a871 }
.haunch { fill: #c18c57 }
.cream { fill: #fff3dc }
.pink { fill: #e8837f }
.antler, .paw, .whiskers { fill: none; stroke-linecap: round }
.antler { stroke: #fff0c8; stroke-width: 5 }
.paw { stroke: #c18c57; stroke-width: 9 }
.whiskers { stroke: var(--ground); stroke-width: 1 }

.place { translate: 192px 290px; transition: translate 0.8s cubic-bezier(0.3, 1.3, 0.6, 1) }
.trust-1 .place { translate: 192px 254px }
.trust-2 .place { translate: 192px 216px }
.trust-3 .place { translate: 72px 214px }
.jackalope { animation: sway 5s ease-in-out infinite }
.jackalope.singing { animation-duration: 0.6s }
.trust-3 .singing { animation: hop 0.6s ease-in-out infinite }
.voice { translate: 150px 140px; rotate: 195deg }
.trust-3 .voice { translate: 45px 130px }
.eyes { transform-origin: 0 -92px; animation: blink 4s infinite }

@keyframes sway { 30% { rotate: -2deg } 70% { rotate: 2deg } }
@keyframes hop { 50% { translate: 0 -16px } }
@keyframes blink { 0%, 94%, 100% { scale: 1 } 97% { scale: 1 0.1 } }

@media (prefers-reduced-motion: reduce) {
  .place { transition: none }
  .hideout .jackalope, .eyes { animation: none }
}
