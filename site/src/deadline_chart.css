.chart { --label-width: 0px; padding: .5rem 1rem; border: 1px solid var(--border); border-radius: var(--radius); background: var(--card) }
ul { margin: 0; padding: 0; list-style: none }
li { display: grid; margin: 0; border-block-start: 1px solid var(--border) }
p { margin: 0; padding: .45rem .75rem .45rem 0; font-weight: 500; line-height: 1.35; overflow-wrap: anywhere }
small { display: block; color: var(--muted-foreground); font-size: .82rem; font-weight: 400 }

@media (width >= 60rem) {
  .chart { --label-width: 25rem }
  li { grid-template-columns: var(--label-width) 1fr }
}

.axis { display: grid; grid-template-columns: repeat(7, 1fr); margin-left: var(--label-width); padding-block: .3rem; color: var(--muted-foreground); font-size: .87rem; text-align: center }
.today { color: var(--primary-text); font-weight: 700 }

/* The background has a line at the start of each day. */
.track { position: relative; min-height: 1.9rem; background: linear-gradient(to right, var(--border) 1px, transparent 0) 0 0 / calc(100% / 7) 100% }
.track > * { position: absolute; top: 50%; translate: 0 -50% }
.line { height: 3px; background: var(--child); opacity: .55 }
.dot { width: .8rem; height: .8rem; margin-left: -.4rem; border-radius: 50%; background: var(--child); box-shadow: 0 0 0 1px var(--card) }
.dot[data-beside="1"] { margin-left: .2rem }
.dot[data-beside="2"] { margin-left: .8rem }
.dot[data-beside="3"] { margin-left: 1.4rem }
.flag { display: flex; margin: -.4rem 0 0 -.2rem; color: var(--child) }
.flag :global(svg) { width: 1.15rem; height: 1.15rem; fill: currentColor }
.unplanned :global(svg) { fill: none }
