@import "stet/look";

/* The look is a kitchen noticeboard: warm paper, ink, and yellow sticky notes. A file of views keeps its own styles in a sheet beside it. */
@palette { color: #b4432a; gray: warm }

:root {
  --radius: 12px;
  --font-size: 15px;
  --font-heading: "Iowan Old Style", Charter, Georgia, serif;
  --background: light-dark(#fcf9f3, #191614);
  --sticky: light-dark(#fdf0b8, #3b3317);
}

.account-link { color: inherit; text-decoration: none; --gap: .5rem }
.settings { max-width: 28rem }

/* Signing in */
.sign-in { width: 100%; max-width: 24rem; margin-inline: auto }
.signed-out { visibility: hidden }
.sign-in-again { width: 26rem; border: 0; background: none; box-shadow: none }
.sign-in-again[open] { display: grid; gap: 1rem }
.sign-in-again > .row { order: -1 }
.sign-in-again::backdrop { background: var(--background) }
fieldset[name=code] { display: contents }
