.welcome {
  min-height: 100dvh;
  padding: 1.25rem max(1.25rem, 50vw - 34rem) 9rem;
  background: url(/hills.svg) bottom / 100% 9rem no-repeat;
}
header { justify-content: space-between }
main { display: flex; flex-wrap: wrap; align-items: center; gap: 2rem 4rem; margin-top: 6vh }
.pitch { flex: 1 1 26rem; display: grid; gap: 1.25rem }
h1 { margin: 0; font-size: clamp(1.9rem, 4vw, 2.9rem); line-height: 1.12 }
p { font-size: 1.15rem; color: var(--muted-foreground) }
ul { display: grid; gap: .4rem; margin: 0; padding: 0 }
li { display: flex; align-items: center; gap: .6rem; margin: 0 }

.seasons { display: grid; gap: .35rem }
.seasons div { position: relative; height: 2.1rem; border-radius: .5rem; background: var(--milk) }
.seasons span {
  position: absolute;
  inset-block: 0;
  display: grid;
  place-items: center;
  width: 22%;
  translate: -50%;
  border-radius: .5rem;
  background: var(--fill);
  color: var(--on-fill);
  font-size: .85rem;
  font-weight: 600;
}
.seasons .dry { width: 34% }
.early { left: 24% }
.late { left: 74% }
