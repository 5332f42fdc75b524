.sun { fill: #ffd478 }
.cloud { stroke: #fffaf0; stroke-width: 22; stroke-linecap: round }
.gull { fill: none; stroke: #55747c; stroke-width: 2.2; stroke-linecap: round }

.sea { fill: #62b3b5 }
.wave { fill: none; stroke: #d5f0ea; stroke-width: 2.5; stroke-linecap: round }

.quay { fill: #dccfb4 }
.quay-wall { fill: #7c7565 }
.street { fill: #e9ddc4 }
.edge { fill: var(--side) }

.sign {
  fill: var(--side-dark);
  font: 700 17px var(--font-heading);
  letter-spacing: 3px;
  text-anchor: middle;
}

.roof { fill: var(--side-dark) }
.front { fill: color-mix(in srgb, var(--side) 62%, var(--side-pale)) }
.pale .front { fill: color-mix(in srgb, var(--side) 18%, var(--side-pale)) }
.window { fill: #fff3cd }

.lighthouse { fill: var(--ink) }
.tower, .cabin { fill: var(--cream) }
.lamp { fill: var(--brass) }

.paint { fill: var(--side) }
.rigging { fill: none; stroke: var(--ink); stroke-width: 1.6 }
.stripe { fill: none; stroke: var(--cream); stroke-width: 3 }

@media (prefers-reduced-motion: no-preference) {
  .boat { animation: bob 2.8s ease-in-out infinite alternate }
}

@keyframes bob {
  from { transform: rotate(-2deg) }
  to { transform: translateY(2px) rotate(2deg) }
}
