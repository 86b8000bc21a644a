.step { display: grid; gap: .9rem }
.one-of-several { padding: .5rem .75rem .9rem; border: 1px solid var(--border); border-radius: var(--radius) }
.step-heading { --gap: .15rem; min-height: 2rem; margin-block-end: -.6rem }
.step-heading strong { flex: 1 }
.step .pair { --column-width: 7rem; align-items: end }

.ticked-step { display: flex; gap: .5rem; max-width: none; padding: .6rem .75rem; border-radius: var(--radius); background: var(--muted); overflow-wrap: anywhere }
.ticked-step :global(svg) { flex: none; margin-block-start: .2em; color: var(--good) }
