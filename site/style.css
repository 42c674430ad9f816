@import "stet/look";

/* Black ink on newsprint, with the red of an editor's pencil. */
@palette { color: #b3261e; gray: warm; buttons: ink }

:root {
  --font-serif: Charter, "Iowan Old Style", Georgia, "Liberation Serif", serif;
  --font-heading: var(--font-serif);
  --radius: 4px;
  --benchmark: light-dark(#2479b5, #6db8ec);
}

h1 { font-size: 2rem; line-height: 1.15; font-weight: 700 }
h1, hgroup p, main > nav, dialog h2, dialog p, .toast { overflow-wrap: anywhere }
h2 { font-size: 1.35rem; font-weight: 700 }
.brand { font-family: var(--font-serif); font-size: 1.2rem; font-weight: 700 }
.brand svg { background: var(--primary); color: var(--primary-foreground) }
h2, h3 { font-family: var(--font-serif) }

/* The text of a story, wherever it's shown. */
.prose { font-family: var(--font-serif); font-size: 1.08rem; line-height: 1.45; overflow-wrap: anywhere }

.pasted { min-height: 16rem }
.form-card { max-width: 28rem }

/* One field with its button beside it, which stays put when a message appears below. */
.inline-form { display: flex; flex-flow: row wrap; align-items: start; gap: 0.5rem; max-width: 28rem }
.inline-form > div { flex: 1 1 10rem; min-width: 0 }
.inline-form > button { margin-top: 1.65rem }

.sign-in { width: 100%; max-width: 24rem; margin-inline: auto }
.signed-out { visibility: hidden }
.sign-in-again { width: 26rem; border: 0; background: none; box-shadow: none }
.sign-in-again[open] { display: grid; gap: 1rem }
.sign-in-again > .row { order: -1 }
.sign-in-again::backdrop { background: var(--background) }
fieldset[name=code] { display: contents }

/* Each importance has a tone, which gets hotter as it rises. */
.importance-1 { --tone: light-dark(#ddd6c8, #4d4943); --on-tone: var(--foreground) }
.importance-2 { --tone: light-dark(#e8cb94, #6f5f3d); --on-tone: var(--foreground) }
.importance-3 { --tone: light-dark(#e9a255, #96631f); --on-tone: var(--foreground) }
.importance-4 { --tone: #c4501f; --on-tone: #fff }
.importance-5 { --tone: light-dark(#861418, #d61f34); --on-tone: #fff }
.toned, .tag { background: var(--tone, var(--muted)); color: var(--on-tone, var(--foreground)) }

.tag {
  display: inline-grid;
  flex: none;
  place-items: center;
  width: 1.5rem;
  height: 1.5rem;
  border-radius: 3px;
  font: 700 0.8rem var(--font-sans);
}

/* The name of an exercise's class, above its headline. */
.in-class { color: var(--primary-text); font-weight: 600 }

/* An initial can have a tower of accents too. */
.avatar { overflow: hidden }

/* A small heading above something larger. */
.kicker { font: 700 0.75rem var(--font-sans); letter-spacing: 0.06em; text-transform: uppercase }

.tags { display: inline-flex; flex-wrap: wrap; align-items: center; gap: 3px; white-space: pre }
.results { gap: 1.5rem }
.results > p { max-width: none }
