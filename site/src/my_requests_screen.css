.child-desk { display: grid; gap: 2rem 2.5rem; align-items: start; grid-template-columns: minmax(0, 1fr) }

.request { display: grid; grid-template-columns: minmax(0, 1fr) auto; gap: .6rem 0 }
.request > * { grid-column: 1 / -1 }
.actions { --gap: .25rem; justify-content: end; align-self: start }

/* A wide screen has the form beside the list, and each card's buttons beside its title. */
@media (width >= 56rem) {
  .child-desk { grid-template-columns: minmax(0, 1fr) 24rem; grid-template-rows: auto 1fr }
  .asking { grid-area: 1 / 2 / 3 }
  .to-form { display: none }
  .request > hgroup { grid-column: 1 }
  .request > .actions { grid-area: 1 / 2 }
}

h3 { font-size: 1.2rem }
.earlier h3 { font-size: 1.05rem }
.earlier .request { background: none; box-shadow: none }

.progress {
  --tone: var(--muted-foreground);
  display: flex;
  gap: .6rem;
  align-items: center;
  padding: .6rem .8rem;
  border-radius: calc(var(--radius) - 4px);
  background: color-mix(in oklab, var(--tone) 11%, transparent);
  font-weight: 500;
}

.progress :global(svg) { flex: none; color: var(--tone) }
.tone-yes { --tone: var(--good) }
.tone-maybe { --tone: var(--unsure) }
.tone-no { --tone: var(--bad) }
