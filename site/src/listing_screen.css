.price-tag { font-size: 1.5rem; rotate: -3deg }
.picture { overflow: hidden; border-radius: .8rem }
.description { white-space: pre-line }
.seller { display: flex; align-items: center; gap: .75rem }
.claims { gap: .7rem; font-size: 1.05rem }
