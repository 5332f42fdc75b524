.ledger { grid-column: 1 / -1; display: grid; grid-template-columns: minmax(0, 1fr); gap: 1rem; padding: 1.1rem }
.tide { display: grid; grid-template-columns: 2fr 3fr; gap: 0.5rem 2rem; align-items: center }
h2 { margin: 0 0 0.4rem; font-size: 1.6rem }
p { margin: 0; font-size: 1rem }

/* The words wrap, so that the table fits wherever it's too wide to become cards. */
.ledger :global(td.sentences) { min-width: 8rem; white-space: normal }
.ledger :global(th) { white-space: normal }

@media (max-width: 52rem) {
  .tide { grid-template-columns: 1fr }
}
