@import "stet/look";

/* The look is a kitchen noticeboard: warm paper, ink, and yellow sticky notes. A file of views keeps its own styles in a sheet beside it. */
@palette { color: #b4432a; gray: warm }

:root {
  --radius: 12px;
  --font-size: 15px;
  --font-heading: "Iowan Old Style", Charter, Georgia, serif;
  --background: light-dark(#fcf9f3, #191614);
  --sticky: light-dark(#fdf0b8, #3b3317);
  --good: light-dark(#1a7a45, #6fd098);
  --unsure: light-dark(#a36200, #eab552);
  --bad: light-dark(#c0302b, #f5908a);
}

.empty { max-width: none; border: 1px dashed var(--input); border-radius: var(--radius) }
.settings { max-width: 28rem }

.form-dialog { width: 30rem }
.form-dialog > h2 { margin-block-end: 1rem; overflow-wrap: anywhere }
.form-dialog > h2:has(+ form > .byline) { margin-block-end: .15rem }
.pair { --column-width: 9rem; --gap: .75rem }
.outlook { min-height: 2.9rem; overflow-wrap: anywhere }
.outlook div > p { margin: 0 }

/* What people write may be one long word. */
.cards { display: grid; gap: .75rem; margin: 0; padding: 0; list-style: none; overflow-wrap: anywhere }
.cards:empty { display: none }
.cards > li, .cards :is(h3, p), .form-dialog form > p { margin: 0 }
.details { white-space: pre-line }

.sticky-note { padding: 1.25rem; border-radius: 4px 4px 22px; background: var(--sticky); box-shadow: 0 6px 14px -8px #0005 }
.with-picks { display: grid; gap: .5rem }
.quick-picks { display: flex; flex-wrap: wrap; gap: .35rem }
.quick-pick { min-height: 2rem; height: auto; padding: 0 .7rem; border-radius: 1rem; font-size: .87rem; box-shadow: none }
.sticky-note button:not(.primary, .ghost, [aria-pressed=true]) { background: var(--card) }
.quick-pick[aria-pressed=true] { border-color: var(--foreground); background: var(--foreground); color: var(--background) }

/* Each child has a color, which marks everything of theirs. */
.child-0 { --child: light-dark(#1d6fb8, #7db8f0) }
.child-1 { --child: light-dark(#8a44b5, #cfa0ee) }
.child-2 { --child: light-dark(#1a7a55, #6fd0a6) }
.child-3 { --child: light-dark(#b8306f, #f394be) }
.child-4 { --child: light-dark(#8f6200, #e5b94e) }
.child-5 { --child: light-dark(#0e7484, #67cddd) }
.child-6 { --child: light-dark(#4b53c4, #a7acf7) }
.child-7 { --child: light-dark(#5e6f14, #b7cb5d) }

.child-name { color: var(--child); font-weight: 600 }

.place-home { --place: light-dark(#e3efe0, #1f2e22) }
.place-shops { --place: light-dark(#fde5d6, #3a251b) }

.initial {
  display: grid;
  flex: none;
  place-items: center;
  width: 2.25rem;
  height: 2.25rem;
  border-radius: 50%;
  background: var(--child);
  color: var(--background);
  font-weight: 600;
  text-transform: uppercase;
}

/* Signing in */
.sign-in { width: 100%; max-width: 24rem; margin-inline: auto }
.signed-out { visibility: hidden }
.sign-in-again { width: 26rem; border: 0; background: none; box-shadow: none }
.sign-in-again[open] { display: grid; gap: 1rem }
.sign-in-again > .row { order: -1 }
.sign-in-again::backdrop { background: var(--background) }
fieldset[name=code] { display: contents }
