h2 { font-size: 1.05rem }

/* A reversed column starts out scrolled to its end, where the latest line is. */
.history { position: relative; display: flex; flex-direction: column-reverse; max-height: 24rem; overflow-y: auto }
.history ol { display: flex; flex-direction: column; gap: .7rem; margin: 0; padding: 0; list-style: none }
.history li { margin: 0; padding-inline-start: .7rem; border-inline-start: 3px solid var(--tag); font-size: .93rem }
.history .message { align-self: start; max-width: 88%; padding: 0; border: 0 }
.history .message.mine { align-self: end }
.history p { margin: 0 }
.history small { font-size: .75rem }
.message p { padding: .5rem .8rem; border-radius: .9rem; background: var(--muted) }
.message.mine p { background: var(--primary); color: var(--primary-foreground) }
.message.mine small { display: block; text-align: end }

.compose { display: grid; grid-template-columns: 1fr auto; align-items: start; gap: .5rem }
.compose input { width: 100% }
