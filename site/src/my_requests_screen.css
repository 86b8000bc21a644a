.child-desk { display: grid; gap: 2rem 2.5rem; align-items: start; grid-template-columns: minmax(0, 1fr) }

@media (width >= 56rem) {
  .child-desk { grid-template-columns: minmax(0, 1fr) 24rem; grid-template-rows: auto 1fr }
  .asking { grid-area: 1 / 2 / 3 }
}

.request { display: grid; gap: .6rem }
.request > .row { --gap: .25rem; align-items: start }
hgroup { flex: 1 1 12rem; min-width: 0 }
h3 { font-size: 1.2rem }
.earlier h3 { font-size: 1.05rem }
.earlier .request { background: none; box-shadow: none }

.progress {
  --tone: var(--muted-foreground);
  display: flex;
  gap: .6rem;
  align-items: center;
  padding: .6rem .8rem;
  border-radius: calc(var(--radius) - 4px);
  background: color-mix(in oklab, var(--tone) 11%, transparent);
  font-weight: 500;
}

.progress :global(svg) { flex: none; color: var(--tone) }
.progress.yes { --tone: var(--good) }
.progress.maybe { --tone: var(--unsure) }
.progress.no { --tone: var(--bad) }
