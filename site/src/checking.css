.answer { display: flex; gap: .4rem }
.answer button { flex: 1; min-height: 2.75rem; white-space: nowrap }
.yes[aria-pressed=true] { background: var(--primary); color: var(--primary-foreground) }
.no[aria-pressed=true] { background: var(--destructive); color: var(--card) }

@media (max-width: 30rem) {
  .question { flex-direction: column; align-items: stretch; gap: .4rem; margin-bottom: .4rem }
}
