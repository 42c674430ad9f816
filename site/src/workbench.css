.workbench { display: grid; grid-template-columns: minmax(0, 1fr) 18rem; gap: 2rem; align-items: start }
aside { position: sticky; top: 5rem; display: grid; gap: 1rem }
.stack { --gap: 0.75rem }
aside button { width: 100% }
.instructions { overflow-wrap: anywhere }

.slip { display: flex; flex: 1; gap: 0.75rem; min-width: 0; padding-block: 0.5rem }
.slip p { flex: 1; margin: 0; max-width: none }
.measure { display: grid; align-content: start; font-size: 0.8rem; text-align: right; white-space: nowrap }

@media (max-width: 52rem) {
  .workbench { grid-template-columns: minmax(0, 1fr); gap: 1rem }

  /* The instructions go above the story, and the button below it. */
  aside { display: contents }
  .instructions { order: -1 }

  /* The end of a long story is out of sight, so this goes over the top bar. */
  .held { position: fixed; z-index: 100; inset: 0 0 auto; max-width: none; border-radius: 0 }

  .slip { flex-wrap: wrap; gap: 0.4rem 0.6rem; align-items: center }
  .slip p { order: 1; flex-basis: 100% }
  .measure { display: flex; gap: 0.6rem }
}
