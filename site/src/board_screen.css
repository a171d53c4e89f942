.introduction {
  display: grid;
  grid-template-columns: 1fr 1fr;
  align-items: center;
  gap: 1rem 3rem;
  padding: 2rem 2.5rem;
  border-radius: 1rem;
  background: #173f35;
  color: #f7f1e3;
}
h1 { font-size: clamp(1.6rem, 4vw, 2.7rem); line-height: 1.1; color: inherit }
em { color: var(--tag) }
ol { display: grid; gap: .7rem; margin: 0; padding: 0; list-style: none; counter-reset: step }
ol li { display: grid; grid-template-columns: auto 1fr; column-gap: .9rem; margin: 0; counter-increment: step }
ol li::before { content: counter(step); grid-row: span 2; align-self: center; font: italic 1.9rem/1 var(--font-heading); color: var(--tag) }
ol span { opacity: .85 }

.categories { display: flex; gap: .5rem; overflow-x: auto; margin: -4px; padding: 4px; scrollbar-width: thin }
.categories button { flex: none; border-radius: 2rem }
.categories [aria-pressed=true] { background: var(--primary); border-color: var(--primary); color: var(--primary-foreground) }

@media (max-width: 44rem) {
  .introduction { grid-template-columns: 1fr; padding: 1.25rem; font-size: .9rem }
}
