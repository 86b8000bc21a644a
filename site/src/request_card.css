.card-text { display: grid; flex: 1; gap: .15rem; min-width: 0 }
h3 { font-size: 1.08rem }
h3 small { margin-inline-start: .25rem; color: var(--muted-foreground); font-size: .87rem; font-weight: 400; white-space: nowrap }
.byline { color: var(--muted-foreground) }
.note { display: flex; gap: .4rem; color: var(--muted-foreground); font-style: italic }
.note :global(svg) { flex: none; width: .9em; margin-block-start: .2em }
.step-caption { font-weight: 500 }
.mark { justify-self: start; max-width: 100%; white-space: normal }

.tick { flex: none; border: 1.5px solid var(--input); border-radius: 50%; background: none; color: transparent }
.tick:enabled:hover, .tick:focus-visible { border-color: var(--good); background: var(--good); color: var(--background) }
.tick:disabled { border-style: dashed }

.step-list { display: grid; gap: .4rem; margin: 0; padding: 0; list-style: none }
.step-list li { display: flex; gap: .75rem; align-items: center; margin: 0 }
.ticked { display: grid; flex: none; place-items: center; width: 2rem; height: 2rem; color: var(--good) }
.ticked + span { color: var(--muted-foreground) }
