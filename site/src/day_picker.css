.picker { position: relative; display: grid; grid-template-columns: repeat(auto-fit, minmax(13rem, 1fr)); gap: 1rem 1.25rem }
.earlier, .later { position: absolute; top: 0 }
.later { right: 0 }

.month { display: grid; grid-template-columns: repeat(7, 1fr); align-content: start; gap: 2px; text-align: center }
.month b { grid-column: 1 / -1; padding-block: .2rem .4rem; font-weight: 600; text-transform: capitalize }
.month small { color: var(--muted-foreground) }

.day { display: grid; place-content: center; min-width: 0; height: 2.1rem; border-radius: .4rem; background: var(--wash); font-size: .9rem }
.day:enabled:hover { box-shadow: inset 0 0 0 2px var(--fill) }
.day:disabled { background: none; opacity: .4 }
.day[aria-pressed=true] { background: var(--fill); color: var(--on-fill); font-weight: 600 }
.day[aria-pressed=true]:disabled { background: var(--destructive-soft); color: var(--destructive); opacity: 1; text-decoration: line-through }
