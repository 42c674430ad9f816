.exercise-cards { display: grid; grid-template-columns: repeat(auto-fill, minmax(min(20rem, 100%), 1fr)); gap: 1rem }
.card { display: flex; flex-direction: column; align-items: start; gap: 0.5rem; color: inherit; text-decoration: none }
.card .badge { margin-top: auto }
.card:hover { border-color: var(--foreground) }
.card h3 { font-size: 1.5rem; line-height: 1.15 }
h3 { margin: 0; font-size: 1.3rem; font-weight: 700; overflow-wrap: anywhere }

/* A row's link covers the whole row. */
li { position: relative; align-items: center }
h3 a { color: inherit; text-decoration: none }
h3 a::after { content: ""; position: absolute; inset: 0 }
li:hover h3 { color: var(--primary-text) }
li::after { content: "→"; color: var(--muted-foreground) }
small { white-space: normal; overflow-wrap: anywhere }
.kicker { margin-bottom: 0.75rem }

@media (max-width: 40rem) {
  li { flex-wrap: wrap; row-gap: 0.4rem }
  li > div { flex-basis: 100% }
  li::after { content: none }
}
