.market { display: block; width: 100%; outline: none; user-select: none }

.pitch { opacity: 1; cursor: default; outline: none; -webkit-tap-highlight-color: transparent }
.floor { fill: #fbf4e3; stroke: #b5a684; stroke-width: 2; transition: fill 0.2s }
.rim { fill: none; stroke-width: 2; stroke-linejoin: round }
.name { fill: #7d7157; font-size: 17px; text-anchor: middle }

.open { cursor: pointer }
.open .rim { stroke: var(--side); stroke-dasharray: 5 6 }
.open:hover .floor, .taken .floor, .chosen .floor { fill: var(--side-pale) }
.open:focus-visible .rim { stroke: var(--ink); stroke-width: 5; stroke-dasharray: none }
.in-row .floor { fill: #ffd970 }
.in-row .rim, .chosen .rim { stroke: var(--side); stroke-width: 4 }

.shadow { fill: rgb(0 0 0 / 0.14) }
.timber { fill: #8b5e3a }
.ice { fill: white }
.fish { fill: var(--side-dark) }
.awning { fill: var(--side) }

/* The awnings differ in pattern too, for those who can't tell the colors apart. */
.stripes, .band { fill: none }
.side-red .stripes, .side-blue .band { fill: var(--cream) }

@media (prefers-reduced-motion: no-preference) {
  .booth { animation: put-up 0.4s cubic-bezier(0.3, 1.6, 0.6, 1) }
  .in-row .booth { animation: cheer 0.35s ease-out 6 alternate }
}

@keyframes put-up {
  from { opacity: 0; transform: translateY(-24px) scale(0.6) }
}

@keyframes cheer {
  to { transform: translateY(-8px) }
}

.tag { font-size: 25px; font-weight: 700; text-anchor: middle; fill: var(--faded-ink) }
.tag rect { fill: #e9ddc4 }
.tag.wins { fill: white }
.tag.wins rect { fill: var(--kelp) }
