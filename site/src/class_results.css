.reporter { display: flex; align-items: baseline; gap: 0.4rem }
.you { flex: none; border: 1px solid var(--foreground); background: var(--foreground); color: var(--background) }
.email { font-size: 0.8rem; font-weight: 400 }

/* Names and addresses are never shortened, since two may differ only at the end. */
.reporter, .email { overflow-wrap: anywhere }

/* Some characters look like a badge, but none can color a row. */
:global(tr):has(.you) { --row-background: color-mix(in srgb, var(--primary-text) 10%, var(--background)) }
