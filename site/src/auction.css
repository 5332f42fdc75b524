.call { display: grid; align-content: start; min-height: 5.2rem; font-variant-numeric: tabular-nums; text-align: center }
.call h2 { margin: 0 0 0.2rem; font-size: 1.6rem }
.call p { grid-area: 2 / 1; align-self: start; margin: 0 0 -0.25rem; text-wrap: balance }

/* Unseen copies of the longest words keep their room, in any font, so that the buttons neither hide
   them nor move under a finger. */
.call::before, .call::after { grid-area: 2 / 1; margin-bottom: -0.25rem; visibility: hidden }
.call::before { content: attr(data-longest-red-advice) }
.call::after { content: attr(data-longest-blue-advice) }

.paddle { display: grid; grid-template-columns: 1fr 1fr; gap: 0.6rem }

.paddle button {
  height: 3.1rem;
  border: 2px solid var(--side);
  font-size: 1.05rem;
  font-weight: 700;
  touch-action: manipulation;
}

.buy { background: var(--side); color: white }
.wait { background: white; color: var(--side) }
.buy[aria-disabled="false"]:hover { background: var(--side-dark) }
.wait[aria-disabled="false"]:hover { background: color-mix(in srgb, var(--side-pale) 35%, white) }
.paddle [aria-disabled="true"] { opacity: 0.35 }

.left-bid { min-height: 1.4rem; margin: -0.25rem 0; color: var(--faded-ink); font-size: 0.85rem; text-align: center }

/* On a phone, the buttons have to share the screen with the market, so they go above the clock. */
@media (max-width: 52rem) {
  .call, .paddle { order: -1 }
  .call { min-height: 4.9rem }
}
