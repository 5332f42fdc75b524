svg { display: block; width: 100% }
text { fill: var(--faded-ink); font-size: 12px; text-anchor: middle }
polyline { fill: none; stroke-linejoin: round }
circle { fill: var(--side); stroke: white; stroke-width: 2 }

.zone { fill: var(--side-pale) }
.zone.side-red { opacity: 0.45 }
.shown { fill: rgb(255 255 255 / 0.45); stroke: var(--brass); stroke-width: 2 }
.needed { stroke: #2462b0; stroke-width: 1.5; stroke-dasharray: 5 4 }
.purse { stroke: var(--side); stroke-width: 3 }
