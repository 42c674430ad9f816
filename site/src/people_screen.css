/* A name can imitate a typeface, but not a box with a border and an icon. */
.address {
  display: flex;
  align-items: center;
  gap: 0.4rem;
  width: fit-content;
  margin-block: 0.25rem;
  padding: 0.1rem 0.5rem;
  border: 1px solid var(--muted-foreground);
  border-radius: var(--radius);
  background: var(--muted);
  font: 0.85rem ui-monospace, monospace;
  overflow-wrap: anywhere;
}

/* On a phone the buttons go below, so that an address isn't broken to make room for them. */
li > div { flex-basis: 20rem }
