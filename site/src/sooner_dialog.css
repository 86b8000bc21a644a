.sooner { gap: .5rem }
.sooner button { display: flex; gap: .75rem; align-items: center; width: 100%; padding: .7rem 1rem; border-radius: var(--radius); background: var(--place); text-align: start }
.sooner button:hover { outline: 1px solid var(--input) }
.sooner :global(svg) { flex: none; width: 1.25rem; height: 1.25rem }
