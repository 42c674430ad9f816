.draft-form { display: grid; grid-template-columns: minmax(0, 1fr) 16rem; gap: 2rem; align-items: start; max-width: none }
aside { position: sticky; top: 5rem }
.paragraph-fields { --gap: 0.6rem; padding: 0.75rem 1rem 1rem }
.paragraph-fields :is(textarea, input:not([type=radio])) { width: 100% }
.paragraph-fields textarea { min-height: 0 }

.importance-choices { display: flex; flex-wrap: wrap; gap: 0.4rem; border: 0; padding: 0; margin: 0 }
.importance-choices label {
  padding: 0.3rem 0.7rem;
  border: 1px solid var(--border);
  border-radius: 2rem;
  cursor: pointer;
}
.importance-choices label:has(:checked) { background: var(--tone); color: var(--on-tone); border-color: var(--tone) }

@media (max-width: 48rem) {
  .draft-form { grid-template-columns: minmax(0, 1fr) }
}
