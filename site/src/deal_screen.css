.void { filter: grayscale(1); opacity: .75 }

.steps { display: flex; gap: 1.25rem; margin: 0; padding: 0; list-style: none; color: var(--muted-foreground) }
.steps li { display: flex; align-items: center; gap: .45rem; margin: 0; white-space: nowrap }
.steps span { display: grid; place-items: center; width: 1.7rem; height: 1.7rem; border-radius: 50%; background: var(--muted); font-size: .85rem }
.steps [aria-current] { color: var(--foreground); font-weight: 600 }
.steps [aria-current] span { background: var(--tag); color: var(--tag-ink) }
.steps .done span { background: var(--primary); color: var(--primary-foreground) }
