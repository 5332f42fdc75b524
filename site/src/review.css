.review { --dial-size: 16rem; padding-top: 0.5rem; outline: none }
.review > button { margin-top: auto }
.review :global([role="tablist"]) { flex: none; gap: 0 }
.review :global([role="tab"]) { position: relative; flex: 1; justify-content: center; min-width: 0; padding-inline: 0 }

.flag {
  position: absolute;
  top: 0.1rem;
  left: calc(50% - 0.22rem);
  width: 0.44rem;
  height: 0.44rem;
  border-radius: 50%;
  background: #d98200;
}

.report { display: grid; gap: 0.5rem }
.key { margin: 0; color: var(--faded-ink); font-size: 0.8rem; text-align: center }
h2 { margin: 0; font-size: 1.3rem; text-align: center }

ul { display: grid; gap: 0.4rem; margin: 0; padding: 0; list-style: none }

li {
  display: flex;
  flex-wrap: wrap;
  gap: 0.15rem 0.5rem;
  align-items: center;
  justify-content: space-between;
  margin: 0;
  padding: 0.5rem 0.7rem;
  border-radius: var(--radius);
  background: var(--paper);
}

li p { flex-basis: 100%; margin: 0 }
li button { background: white }
.mistake { background: color-mix(in srgb, var(--side-pale) 50%, white) }
.mistake strong { color: var(--side-dark) }
