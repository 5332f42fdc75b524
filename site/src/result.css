.stack { --gap: 0.5rem }
.tally { margin: 0; text-align: center }
strong { color: var(--side) }
button { width: 100%; height: 3rem; font-size: 1.05rem }
.primary { margin-top: 0.5rem }

@media (max-width: 52rem) {
  .stack { order: -1 }
}
