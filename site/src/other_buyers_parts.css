.report { --gap: .6rem; scroll-margin-top: 5rem }
.report h3 { color: var(--muted-foreground); font-size: .75rem; letter-spacing: .06em; text-transform: uppercase }
.report p { margin: 0 }
.unsent :global(svg) { color: var(--destructive) }
