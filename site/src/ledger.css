.ledger { grid-column: 1 / -1; display: grid; grid-template-columns: minmax(0, 1fr); gap: 1rem; padding: 1.1rem }
.tide { display: grid; grid-template-columns: 2fr 3fr; gap: 0.5rem 2rem; align-items: center }
h2 { margin: 0 0 0.4rem; font-size: 1.6rem }
p { margin: 0; font-size: 1rem }
.ledger :global(td.sentences) { min-width: 9rem; white-space: normal }

@media (max-width: 52rem) {
  .tide { grid-template-columns: 1fr }
}
