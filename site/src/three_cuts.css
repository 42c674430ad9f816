.cuts { display: grid; grid-template-columns: repeat(3, minmax(0, 1fr)); gap: 1.75rem; align-items: start }
article { display: grid; gap: 0 }
article > * { margin: 0 }
header { display: flex; justify-content: space-between; align-items: baseline; gap: 0.5rem; padding-bottom: 0.5rem }
h3 { font-size: 1.1rem; font-weight: 700 }
.points { color: var(--muted-foreground) }

.clipping {
  display: grid;
  gap: 0.7rem;
  padding: 1rem;
  background: var(--card);
  border: 1px solid var(--border);
  border-top: 3px solid var(--foreground);
  border-bottom: 2px dashed var(--primary-text);
}

h4 { font: 700 1.4rem/1.15 var(--font-serif); overflow-wrap: anywhere }
.printed { display: flex; gap: 0.6rem }
.prose { font-size: 1rem; line-height: 1.4 }

.scissors { display: flex; align-items: center; gap: 0.4rem; padding: 0.4rem 0 0.9rem; color: var(--primary-text) }
.losses { display: grid; gap: 0.5rem }
.lost { display: flex; flex-wrap: wrap; align-items: center; gap: 0.25rem }
.lost .kicker { margin-right: 0.25rem }

@media (max-width: 56rem) {
  .cuts { grid-template-columns: minmax(0, 1fr) }
}
