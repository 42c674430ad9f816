.reporter { display: flex; align-items: center; gap: 0.4rem }
.reporter a { overflow: hidden; text-overflow: ellipsis; white-space: nowrap }
.you { flex: none; border: 1px solid var(--foreground); background: var(--foreground); color: var(--background) }

/* An address is never shortened, since two may differ only at the end. */
.email { font-size: 0.8rem; font-weight: 400; overflow-wrap: anywhere }
