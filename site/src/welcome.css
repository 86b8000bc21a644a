.welcome {
  display: grid;
  grid-template-columns: repeat(auto-fit, minmax(min(20rem, 100%), 1fr));
  gap: 2rem 4rem;
  align-items: center;
  align-content: center;
  max-width: 62rem;
  min-height: 100dvh;
  margin-inline: auto;
  padding: 2rem 1.25rem;
}

h1 { font-size: clamp(2.25rem, 6vw, 3.75rem); line-height: 1.15 }
mark { display: inline-block; padding-inline: .25em; border-radius: .15em; background: var(--sticky); color: inherit; rotate: -2deg }
.pitch { font-size: 1.15rem; color: var(--muted-foreground) }
ol { display: grid; gap: .75rem; padding: 0; list-style: none }
li { display: flex; gap: .75rem; align-items: center; margin: 0 }
li :global(svg) { flex: none; width: 1.35rem; height: 1.35rem; color: var(--primary-text) }
