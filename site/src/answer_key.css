.noted { display: flex; gap: 0.6rem; padding-block: 0.4rem; white-space: normal; overflow-wrap: anywhere; font-weight: 400 }
.noted .prose { margin: 0 0 0.2rem; font-size: 1rem; line-height: 1.35 }
