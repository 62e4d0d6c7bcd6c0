ol { display: grid; grid-template-columns: repeat(auto-fit, minmax(13rem, 1fr)); gap: 1rem; margin: 0 0 2rem; padding: 0; max-width: none }
:global(section) + ol { margin-top: 2rem }
li { display: grid; align-content: start; justify-items: start; gap: .75rem; margin: 0 }
h3 { margin: 0 }
.mark { display: grid; place-items: center; width: 2rem; height: 2rem; border-radius: 50%; background: var(--milk); font-weight: 600 }
.done { background: none; color: var(--muted-foreground) }
.done .mark { background: var(--primary); color: var(--primary-foreground) }
