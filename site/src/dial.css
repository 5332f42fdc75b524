.dial {
  display: block;
  width: min(100%, var(--dial-size, 19.5rem));
  margin-inline: auto;
  text-anchor: middle;
  user-select: none;
}

.case { fill: var(--ink); stroke: var(--brass); stroke-width: 5 }
.face, .hand { fill: var(--cream) }
.price { fill: var(--ink); font: 700 96px var(--font-heading); font-variant-numeric: lining-nums }
.caption { fill: var(--faded-ink); font-size: 13px; letter-spacing: 1.5px; text-transform: uppercase }

.lamp circle { fill: color-mix(in srgb, var(--side) 94%, white); transition: fill 0.2s }
.lamp text { fill: white; font-size: 13px; font-weight: 700 }
.dim:not(.lit) circle { fill: color-mix(in srgb, var(--side) 20%, var(--ink)) }
.dim:not(.lit) text { fill: #8fa2a8; font-weight: 400 }
.lit circle { stroke: var(--cream); stroke-width: 3 }
.lamp[role="button"] { cursor: pointer; outline: none }
.lamp[role="button"]:is(:hover, :focus-visible) circle, .lamp.bid circle { stroke: var(--brass); stroke-width: 4 }
.starred { fill: #ffd970; stroke: var(--ink); stroke-width: 1 }

@media (prefers-reduced-motion: no-preference) {
  .hand { transition: rotate 0.16s ease-out }
}
