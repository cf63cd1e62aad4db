.star { display: flex; align-items: center; justify-content: center; gap: 0.3em; color: var(--gold); font-size: 0.85em; }
.star :global(svg) { width: 1em; height: 1em; fill: currentColor; }
