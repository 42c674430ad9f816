ul { display: grid; grid-template-columns: repeat(auto-fill, minmax(min(14rem, 100%), 1fr)); gap: 0.75rem 1.5rem; margin: 0; padding: 0 }
li { display: grid; align-content: start; justify-items: start; overflow-wrap: anywhere }
.class-name { font: 700 1.15rem var(--font-serif) }
