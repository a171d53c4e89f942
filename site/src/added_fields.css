.added-row { display: grid; grid-template-columns: minmax(0, 1fr) auto; align-items: start; gap: .4rem; margin-bottom: .4rem }
.added-row textarea { display: block; width: 100%; min-height: 2.75rem; field-sizing: content; resize: none }
.added-row > button { width: 2.75rem; height: 2.75rem }
.added-deduction { grid-column: 1 / -1 }
