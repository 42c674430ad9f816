figure { display: grid; grid-template-columns: auto minmax(0, 1fr); gap: 0 0.75rem; margin: 0; padding-top: 5rem }

.importance-axis { display: grid; grid-auto-rows: 1fr; font-size: 0.8rem; color: var(--muted-foreground); text-align: right }
.importance-axis span { margin-top: -0.6rem }

.plot {
  position: relative;
  display: flex;
  align-items: end;
  height: 13rem;
  border-bottom: 2px solid var(--foreground);
  background: linear-gradient(var(--border) 1px, transparent 1px) 0 0 / 100% 20%;
}

.bar {
  display: grid;
  flex: none;
  place-items: end center;
  overflow: hidden;
  padding-bottom: 0.4rem;
  font-weight: 700;
  box-shadow: inset -1px 0 var(--card);
  transition: opacity 120ms;
}

.bar span { position: relative; z-index: 1; background: var(--tone) }
.faded { opacity: 0.3 }

.plot svg { position: absolute; inset: 0; width: 100%; height: 100%; overflow: visible; pointer-events: none }
polyline { fill: none; stroke: var(--benchmark); stroke-width: 3; vector-effect: non-scaling-stroke }

.limit { position: absolute; top: -0.6rem; bottom: 0; border-left: 2px dashed var(--foreground); translate: -1px }
.limit > span { position: absolute; bottom: 100%; background: var(--card); white-space: nowrap; font-size: 0.8rem; font-weight: 700; line-height: 1.125rem }

/* Each label has a row to itself, however close the limits are. Longer lines pass behind it. */
.limit:nth-last-child(2) { top: -1.85rem }
.limit:nth-last-child(3) { top: -3.1rem }

.word-axis { grid-column: 2 }

/* The slider sticks out by half of its thumb, so that the thumb's middle lines up with the bars. */
.word-axis input { display: block; width: calc(100% + 1rem); max-width: none; margin: 0.25rem -0.5rem }
.ends { display: flex; justify-content: space-between; font-size: 0.8rem; color: var(--muted-foreground) }
.legend::before { content: ""; display: inline-block; width: 1.5rem; margin-right: 0.4rem; border-top: 3px solid var(--benchmark); vertical-align: middle }

figcaption { grid-column: 1 / -1; display: flex; gap: 0.6rem; min-height: 3rem; margin-top: 1rem; color: var(--foreground); font-size: 1em }
figcaption :global(svg) { flex: none; margin-top: 0.2rem; color: var(--primary-text) }
figcaption p { max-width: none }
figcaption .prose { font-size: 1rem }

@media (max-width: 40rem) {
  figure { padding-inline: 0.75rem; column-gap: 0.4rem }
  .importance-axis, .ends { font-size: 0.7rem }
}
