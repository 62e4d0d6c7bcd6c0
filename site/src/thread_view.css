.thread { display: grid; gap: .75rem; margin: 0; padding: 0; list-style: none }
li { margin: 0; padding-left: .75rem; border-left: 2px solid var(--border); font-size: .9rem }
small { color: var(--muted-foreground) }
p { margin: 0 }
.message { justify-self: start; max-width: 88%; padding: .5rem .8rem; border: 0; border-radius: .8rem; background: var(--milk); font-size: inherit }
.message.own { justify-self: end; background: var(--selected) }
.replaced p { color: var(--muted-foreground); text-decoration: line-through }
