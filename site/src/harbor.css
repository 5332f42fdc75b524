.harbor { position: relative; display: grid; grid-template-rows: auto 1fr; overflow: hidden; container-type: inline-size }

/* This floats on the water below the lowest stall, so that it pushes no button aside. */
.alert {
  position: absolute;
  inset: 72cqw 0.5rem auto;
  width: fit-content;
  margin: 0 auto;
  padding: 0.5cqw 0.75rem;
  background: color-mix(in srgb, red 15%, var(--cream));
  font-size: min(1em, 4cqw);
  line-height: 1.2;
}
