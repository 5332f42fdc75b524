/* The words keep their room as they change, so that the buttons never move under a finger. */
.call { height: 5.2rem; text-align: center }
.call h2 { margin: 0 0 0.2rem; font-size: 1.6rem }
.call p { margin: 0; text-wrap: balance }

.paddle { display: grid; grid-template-columns: 1fr 1fr; gap: 0.6rem }

.paddle button {
  height: 3.1rem;
  border: 2px solid var(--side);
  font-size: 1.05rem;
  font-weight: 700;
  touch-action: manipulation;
}

.buy { background: var(--side); color: white }
.wait { background: white; color: var(--side) }
.buy[aria-disabled="false"]:hover { background: var(--side-dark) }
.wait[aria-disabled="false"]:hover { background: color-mix(in srgb, var(--side-pale) 35%, white) }
.paddle [aria-disabled="true"] { opacity: 0.35 }

.left-bid { min-height: 1.4rem; margin: -0.25rem 0; color: var(--faded-ink); font-size: 0.85rem; text-align: center }

/* On a phone, the buttons have to share the screen with the market, so they go above the clock. */
@media (max-width: 52rem) {
  .call, .paddle { order: -1 }
  .call { height: 4.9rem }
}
