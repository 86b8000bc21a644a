.desk { display: grid; grid-template-columns: repeat(auto-fit, minmax(min(22rem, 100%), 1fr)); gap: 2rem 2.5rem; align-items: start }
.alert { max-width: none; background: var(--sticky) }
.alert + .desk { margin-block-start: 2rem }
.tally { display: inline-block }
.misfits + h2 { margin-block-start: 1rem }
.cards > li { --gap: .7rem }
.row { --gap: .4rem }
.sticky-note { padding: 1rem 1.25rem }

.remark { display: flex; gap: .5rem; font-weight: 500 }
.remark :global(svg) { flex: none; margin-block-start: .2em }
.misfit { border-color: color-mix(in oklab, var(--bad) 45%, transparent) }
.misfit .remark { color: var(--bad) }

.checklist { padding: 0; overflow: clip }
.slot-heading { display: flex; gap: .75rem; align-items: center; padding: .7rem 1rem; background: var(--place) }
.slot-heading > :global(svg) { flex: none; width: 1.25rem; height: 1.25rem; margin-inline: .35rem }
.checklist ul { margin: 0; padding: 0; list-style: none }
.checklist li { display: flex; gap: .75rem; align-items: start; margin: 0; padding: .8rem .6rem .8rem 1rem }
.checklist li + li { border-block-start: 1px solid var(--border) }
