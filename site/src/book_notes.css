.notes { min-height: 5.3rem; margin-top: auto; padding-top: 0.6rem; border-top: 1px solid var(--rule) }
header { display: flex; align-items: center; justify-content: space-between; margin-bottom: 0.2rem }
h3 { margin: 0; font-size: 1.15rem }
p { margin: 0 }
.hint { color: var(--kelp) }
