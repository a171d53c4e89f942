.facts { display: grid; grid-template-columns: repeat(auto-fit, minmax(9rem, 1fr)); align-items: start; gap: 1rem }
.claim-row { display: grid; grid-template-columns: 1fr auto; align-items: start; gap: .5rem }
.claim-row input { width: 100% }
.suggestion { border-style: dashed; border-radius: 2rem; box-shadow: none; color: var(--muted-foreground) }
