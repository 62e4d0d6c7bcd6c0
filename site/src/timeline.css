.timeline { display: grid; grid-template-columns: auto minmax(0, 1fr); align-items: center; gap: .3rem 0; font-size: .8rem }
.label { color: var(--muted-foreground) }
.label:not(:empty) { padding-right: .75rem }

.months { grid-column: 2; display: flex; container-type: inline-size; color: var(--muted-foreground) }
.months > span { min-width: 0; padding-left: .25rem; background: linear-gradient(var(--border) 0 0) 0 100% / 1px 50% no-repeat; white-space: nowrap; line-height: 1.3 }
.months b { display: block; height: 1.3em; font-size: .7rem; font-weight: 600 }
.initial { display: none; text-transform: uppercase }
@container (width < 36rem) { .name { display: none } .initial { display: inline } }
@container (width < 58rem) { .long .name { display: none } .long .initial { display: inline } }

.strip { position: relative; height: var(--strip-height, 1.6rem); border-radius: .4rem; background: var(--milk) }
.bar { position: absolute; inset-block: 0; min-width: 4px; border-radius: .3rem; background: var(--fill) }
.bar:not(.dry) { inset-block: 18%; border-radius: .2rem }
i { position: absolute; inset-block: -.15rem; width: 2px; background: var(--foreground); opacity: .55 }

.legend { display: flex; flex-wrap: wrap; gap: .25rem 1.1rem; color: var(--muted-foreground); font-size: .85rem }
.legend span { display: flex; align-items: center; gap: .4rem }
.legend span::before { content: ""; width: .85rem; height: .85rem; border-radius: .25rem; background: var(--fill) }
.in-milk { --fill: var(--milk) }
.legend .payback { --fill: var(--muted-foreground) }
.bar.payback, .legend .payback::before { background: repeating-linear-gradient(135deg, var(--fill) 0 3px, var(--on-fill, var(--card)) 3px 4.5px) }
