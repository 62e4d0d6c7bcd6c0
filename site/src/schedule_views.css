.visits { display: grid; grid-template-columns: repeat(auto-fit, minmax(min(13rem, 100%), 1fr)); gap: .75rem }
.visit { display: grid; align-content: start; gap: .15rem; padding: .9rem 1rem; border-radius: var(--radius); background: var(--wash) }
.visit strong { margin-top: .35rem; font: 600 1.15rem var(--font-heading) }
.visit small::first-letter { text-transform: uppercase }
.visit-title { display: flex; align-items: center; gap: .5rem; font-weight: 600 }
.visit-title i { display: grid; place-items: center; flex: none; width: 1.8rem; height: 1.8rem; border-radius: 50%; background: var(--fill); color: var(--on-fill) }
del { color: var(--muted-foreground); font-size: .9rem }

.balance { display: grid; gap: .75rem }
.milkings { display: flex; flex-wrap: wrap; justify-content: space-between; gap: .25rem 1rem; position: relative; padding-bottom: 1.2rem }
.sum { color: var(--muted-foreground) }
.sum b { color: var(--foreground) }
.blocks { position: absolute; bottom: 0; display: flex; height: .9rem; overflow: hidden; border-radius: .3rem }
.blocks span { flex: 1; background: var(--fill) }
.blocks span + span { box-shadow: inset 2px 0 var(--card) }
.remainder { display: flex; align-items: center; gap: .5rem; margin: 0; font-weight: 600 }
.missed { font-weight: 600 }
