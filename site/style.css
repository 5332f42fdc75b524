@import "stet/look";

@palette { color: #17606b; gray: warm }

:root {
  --font-heading: "Iowan Old Style", "Palatino Linotype", Palatino, Georgia, serif;
  --radius: 0.7rem;

  --ink: #16323a;
  --faded-ink: #55676b;
  --paper: #f6eedd;
  --cream: #fffaf0;
  --rule: #dfd2b8;
  --brass: #f0bd4f;
  --kelp: #1c7149;

  --background: var(--cream);
  --foreground: var(--ink);
}

h2, h3 { font-family: var(--font-heading) }

html, body {
  background: var(--paper);
  color: var(--ink);
}

/* Otherwise the bid buttons would shift when the page grew just long enough to scroll. In a smaller
   window, it always scrolls. */
@media (min-width: 52rem), (min-height: 58rem) {
  html { scrollbar-gutter: stable }
}

/* Anything that belongs to a side takes its colors from these. */
.side-red {
  --side: #c23b2b;
  --side-dark: #85261b;
  --side-pale: #f6c2b0;
}

.side-blue {
  --side: #2462b0;
  --side-dark: #173f73;
  --side-pale: #b7d4f3;
}

.panel {
  border: 1px solid var(--rule);
  border-radius: 1rem;
  background: var(--cream);
  box-shadow: 0 2px 10px rgb(90 70 30 / 0.08);
}

/* This is the panel beside the market. */
.corner { display: flex; flex-direction: column; gap: 0.75rem; padding: 1.1rem }

/* The second half of a double tap on a stall may land here, once the page has scrolled back. */
.corner.settling { pointer-events: none }

@media (max-width: 52rem), (max-height: 46rem) {
  .corner { --dial-size: 16rem; gap: 0.5rem; padding: 0.75rem }
}

/* Notices rest in the sky over the top stall, and pile upward, so no number of them reaches a stall
   or a bid button. */
.toasts {
  --sky-end: 10.5rem;
  --beside-market: 25rem;
  --toasts-inset: auto var(--beside-market) calc(100% - var(--sky-end)) 0;

  width: min(24rem, 100% - 1rem);
  max-width: none;
  margin-inline: auto;
}

.toast { padding-block: 0.3rem; line-height: 1.25 }

@media (max-width: 52rem) {
  .toasts { --sky-end: 6.75rem; --beside-market: 0 }
}
