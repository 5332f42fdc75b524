.purses { display: grid; grid-template-columns: auto auto; align-content: center; gap: 0.4rem 1rem; padding: 0.7rem 1rem }

.purse { display: flex; flex-wrap: wrap; gap: 0 0.6rem; align-items: baseline; margin: 0 }
.purse.side-blue { justify-content: end }
.purse strong { color: var(--side); font: 700 1.2rem var(--font-heading) }
.held { font-weight: 600 }

.coins { position: relative; grid-column: span 2; display: grid; grid-auto-flow: column; grid-auto-columns: 1fr }

.coin {
  aspect-ratio: 1;
  margin: 6%;
  border-radius: 50%;
  background: radial-gradient(closest-side, #ffe29a 38%, var(--brass) 42% 62%, var(--side) 66%);
}

/* A coin turns over as it changes hands. */
@media (prefers-reduced-motion: no-preference) {
  .coin { transition: transform 0.7s ease-out }
  .coin.side-blue { transform: rotateY(540deg) }
}

.need { color: var(--faded-ink) }
.need.met { color: var(--kelp); font-weight: 700 }

/* This frames the deciding coin. Whoever holds it can force a win. */
.mark {
  position: absolute;
  inset-block: -0.2rem;
  width: calc(100% / 24);
  translate: -100%;
  border: 2px solid var(--ink);
  border-radius: 0.5rem;
}

@media (prefers-reduced-motion: no-preference) {
  .mark { transition: left 0.5s }
}

/* The bid buttons may be below the purses, so nothing that they say can change their height. The
   needs have a line of their own, which is kept for them until the book is ready. */
@container (max-width: 38rem) {
  .purses { grid-template-columns: repeat(2, minmax(0, auto)) }
  .purse { position: relative; flex-wrap: nowrap; padding-bottom: 1.2rem; white-space: nowrap }
  .need { position: absolute; bottom: 0; font-size: 0.8rem }
}

@container (max-width: 22rem) {
  .purses { column-gap: 0.5rem; padding-inline: 0.5rem }
  .purse strong { font-size: 1.05rem }
}
