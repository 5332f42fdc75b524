/* The page is only as wide as lets the whole market and the purses fit the window's height. */
.page {
  max-width: max(58rem, calc((100dvh - 13.5rem) * 800 / 670 + 27rem));
  margin-inline: auto;
  padding: 0.75rem 1rem 1rem;
  background: none;
}

header { display: flex; gap: 0.5rem 1rem; align-items: center; justify-content: space-between; margin-bottom: 0.7rem }
h1 { margin: 0; font-size: 1.9rem; line-height: 1.1 }
hgroup p { margin: 0; color: var(--faded-ink) }
nav { display: flex }

main { display: grid; grid-template-columns: minmax(0, 1fr) 24rem; gap: 1rem }

/* At these widths, the title would otherwise take another line beside the five buttons. */
@media (52rem < width < 58rem) {
  nav button { padding-inline: 0.25rem }
}

@media (max-width: 52rem) {
  .page { max-width: 34rem; padding: 0.5rem }
  h1 { font-size: 1.3rem }
  hgroup p, .words { display: none }
  main { grid-template-columns: minmax(0, 1fr); gap: 0.5rem }
}

@media (max-width: 21rem) {
  header { gap: 0 }
}
