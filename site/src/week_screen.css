ul, ol { padding: 0; list-style: none }
.slot ul { margin: 0 }
li { margin: 0 }
.days + hgroup { margin-block-start: 2.25rem }
header .row { --gap: .4rem }

.totals { display: flex; flex-wrap: wrap; gap: .5rem }
.totals li { display: flex; gap: .5rem; align-items: center; padding: .4rem .9rem; border-radius: var(--radius); font-size: .93rem; background: var(--place) }

/* A phone lists the days down the screen, and a wider one has them side by side. */
.days { display: grid; border: 1px solid var(--border); border-radius: var(--radius); background: var(--card) }
.day { display: grid; grid-template-columns: 4.25rem minmax(0, 1fr); gap: .5rem; padding: .5rem }
.day + .day { border-block-start: 1px solid var(--border) }
.day h2 { padding: .3rem .25rem; color: var(--muted-foreground); font-size: .93rem; font-weight: 500; white-space: nowrap }
.day h2 span { color: var(--foreground); font-weight: 700 }
.day[aria-current] h2 span { display: inline-block; min-width: 1.6em; border-radius: 1em; background: var(--primary); color: var(--primary-foreground); line-height: 1.6; text-align: center }
.past h2 span { color: inherit }
.day-slots { display: flex; flex-direction: column; gap: .4rem }
.add { color: var(--muted-foreground) }

@media (width >= 60rem) {
  .days { grid-template-columns: repeat(7, minmax(0, 1fr)); min-height: 14rem }
  .day { grid-template: 2.1rem 1fr / minmax(0, 1fr); gap: .25rem; padding: .4rem }
  .day + .day { border-block-start: 0; border-inline-start: 1px solid var(--border) }
}

.slot { position: relative; display: grid; gap: .1rem; padding: .55rem .65rem; border-radius: calc(var(--radius) - 3px); background: var(--place); overflow-wrap: anywhere }
.slot:not(.over):hover { outline: 1px solid var(--input) }
.slot.over { background: var(--muted); color: var(--muted-foreground) }
.slot small { display: block; color: inherit; font-size: .82rem }
.slot li { margin-block-end: .35rem; font-size: .9rem; font-weight: 500; line-height: 1.3 }
.slot li small { font-weight: 400 }
.slot :global(.mark) { padding: 0; background: none; font-size: .82rem }

/* The button covers its whole tile. */
.slot > button { display: flex; justify-content: space-between; align-items: center; opacity: 1 }
.slot > button::after { content: ""; position: absolute; inset: 0 }

.fill { display: flex; height: .45rem; margin-block: .35rem; overflow: clip; border-radius: 1rem; background: var(--card) }
.fill span { background: var(--child) }
.fill span + span { border-inline-start: 1px solid var(--card) }
