.purses { display: grid; grid-template-columns: 1fr 1fr; gap: 0.4rem 1rem; padding: 0.7rem 1rem }

.purse { display: flex; flex-wrap: wrap; gap: 0 0.6rem; align-items: baseline; margin: 0 }
.purse.side-blue { justify-content: end }
.purse strong { color: var(--side); font: 700 1.2rem var(--font-heading) }
.held { font-weight: 600 }

.coins { position: relative; grid-column: span 2; display: grid; grid-auto-flow: column; grid-auto-columns: 1fr }

.coin {
  aspect-ratio: 1;
  margin: 6%;
  border-radius: 50%;
  background: radial-gradient(closest-side, #ffe29a 38%, var(--brass) 42% 62%, var(--side) 66%);
}

/* A coin turns over as it changes hands. */
@media (prefers-reduced-motion: no-preference) {
  .coin { transition: transform 0.7s ease-out }
  .coin.side-blue { transform: rotateY(540deg) }
}
