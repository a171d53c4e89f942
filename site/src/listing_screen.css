.halves { display: grid; grid-template-columns: minmax(0, 3fr) minmax(0, 2fr); align-items: start; gap: 2rem }
.price-tag { font-size: 1.5rem; rotate: -3deg }
.picture { overflow: hidden; border-radius: .8rem }
.description { white-space: pre-line }
.seller { display: flex; align-items: center; gap: .75rem }
.claims { gap: .7rem; font-size: 1.05rem }

@media (max-width: 48rem) {
  .halves { grid-template-columns: minmax(0, 1fr); gap: 1rem }
}
