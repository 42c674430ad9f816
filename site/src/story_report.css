.verdict { display: grid; grid-template-columns: minmax(0, 1fr) 17rem; gap: 1rem }
.card { --gap: 0.75rem; align-content: start; justify-content: start }
.loss { border-top: 3px solid var(--primary-text) }
.loss .kicker { color: var(--primary-text) }
.loss p { max-width: none }
blockquote.prose { margin: 0; padding: 0; border: 0; color: inherit; font-size: 1.5rem; line-height: 1.25 }
.note { overflow-wrap: anywhere }

.score { --gap: 0.4rem; border-top: 3px solid var(--foreground) }
.figure { font: 700 3.5rem/1 var(--font-serif) }
.comparison { font-weight: 600 }

@media (max-width: 48rem) {
  .verdict { grid-template-columns: minmax(0, 1fr) }
  blockquote.prose { font-size: 1.2rem }
}
