.row-link { font-weight: 600 }
.has-message { display: inline-flex; align-items: center; gap: .25em; margin-inline-start: .6rem; vertical-align: middle; color: var(--primary-text); white-space: nowrap }
