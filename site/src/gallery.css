.picture { aspect-ratio: 3 / 2; overflow: hidden; border-radius: .8rem; background: var(--muted) }
.thumbnail { width: 4rem; height: 4rem; padding: 0; overflow: hidden; border-radius: .4rem; opacity: .6 }
.thumbnail[aria-pressed=true] { opacity: 1; box-shadow: 0 0 0 2px var(--primary) }
.thumbnail :global(img) { width: 100%; height: 100%; object-fit: cover }
.empty { min-height: 0; padding: 1.25rem }
