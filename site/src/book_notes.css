.notes { min-height: 5.3rem; margin-top: auto; padding-top: 0.6rem; border-top: 1px solid var(--rule) }
header { display: flex; align-items: center; justify-content: space-between; margin-bottom: 0.2rem }
h3 { margin: 0; font-size: 1.15rem }
p { margin: 0 }
.hint { color: var(--kelp) }

/* This stays within the notes' least height, so that opening the book never shortens the page. */
.shut { display: flex; gap: 0.5rem; align-items: center; justify-content: space-between }
.shut .row { flex-wrap: nowrap }
.shut button, .spinner { flex: none }
