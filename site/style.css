@import "stet/look";

/* Black ink on newsprint, with the red of an editor's pencil. */
@palette { color: #b3261e; gray: warm; buttons: ink }

:root {
  --font-serif: Charter, "Iowan Old Style", Georgia, "Liberation Serif", serif;
  --font-heading: var(--font-serif);
  --radius: 4px;
  --paper: light-dark(#fbf8f1, #1d1b18);
}

h1 { font-size: 2rem; line-height: 1.15; font-weight: 700; overflow-wrap: anywhere }
h2 { font-size: 1.35rem; font-weight: 700 }
.brand { font-family: var(--font-serif); font-size: 1.2rem; font-weight: 700 }
.brand svg { color: var(--primary-text) }

/* The text of a story, wherever it's shown. */
.prose { font-family: var(--font-serif); font-size: 1.08rem; line-height: 1.45; overflow-wrap: anywhere }

.pasted { min-height: 16rem }
.form-card { max-width: 28rem }

.sign-in { width: 100%; max-width: 24rem; margin-inline: auto }
.signed-out { visibility: hidden }
.sign-in-again { width: 26rem; border: 0; background: none; box-shadow: none }
.sign-in-again[open] { display: grid; gap: 1rem }
.sign-in-again > .row { order: -1 }
.sign-in-again::backdrop { background: var(--background) }
fieldset[name=code] { display: contents }
