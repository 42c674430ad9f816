.exercise-cards { display: grid; grid-template-columns: repeat(auto-fill, minmax(min(20rem, 100%), 1fr)); gap: 1rem }
.card { display: flex; flex-direction: column; align-items: start; gap: 0.5rem; color: inherit; text-decoration: none }
.card:hover { border-color: var(--foreground) }
.card h3 { font-size: 1.5rem; line-height: 1.15 }
h3 { font-size: 1.15rem; font-weight: 700; overflow-wrap: anywhere }
h3 a { color: inherit; text-decoration: none }
h3 a:hover { text-decoration: underline }
.card .badge { margin-top: auto }
