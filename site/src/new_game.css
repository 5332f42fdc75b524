h2 { margin: 0; font-size: 1.5rem }
fieldset { display: grid; grid-template-columns: 1fr 1fr; gap: 0.5rem }

.choice {
  display: flex;
  gap: 0.5rem;
  align-items: start;
  padding: 0.6rem;
  border: 2px solid var(--rule);
  border-radius: var(--radius);
  cursor: pointer;
}

.choice:has(:checked) { border-color: var(--primary) }
.choice small { display: block; font-weight: 400 }

.shares { display: flex; justify-content: space-between; margin: -0.75rem 0 0; font-weight: 700 }
.shares span { color: var(--side) }
