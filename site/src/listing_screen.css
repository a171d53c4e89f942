.price-tag { font-size: 1.5rem; rotate: -3deg }
.description { white-space: pre-line }
.seller { display: flex; align-items: center; gap: .75rem }
.seller h2 { margin: 0 }
.seller small { display: block }
.claims { gap: .7rem; font-size: 1.05rem }
