main {
  display: grid;
  grid-template-columns: minmax(0, 30rem) minmax(0, 24rem);
  gap: 2rem 5rem;
  place-content: center;
  align-items: center;
  min-height: 100dvh;
  padding: 2rem 1.25rem;
}

.pitch { display: grid; gap: 1rem }
.pitch p { margin: 0 }
.masthead { padding-bottom: 0.75rem; border-bottom: 4px double; font: 700 clamp(2rem, 5vw, 3.1rem)/1.05 var(--font-serif) }
.prose { font-size: 1.2rem }
.lead { font-size: 1.55rem; line-height: 1.25 }
.cut-line { display: flex; align-items: center; gap: 0.5rem; color: var(--primary-text) }
.cut-line::after { content: ""; flex: 1; border-top: 2px dashed }

@media (max-width: 52rem) {
  main { grid-template-columns: minmax(0, 24rem) }
}
