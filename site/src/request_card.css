.card-text { display: grid; flex: 1; gap: .15rem; min-width: 0 }
h3 { font-size: 1.08rem }
h3 small { margin-inline-start: .25rem; color: var(--muted-foreground); font-size: .87rem; font-weight: 400; white-space: nowrap }
.byline { color: var(--muted-foreground) }
.note { display: flex; gap: .4rem; color: var(--muted-foreground); font-style: italic }
.note :global(svg) { flex: none; width: .9em; margin-block-start: .2em }
