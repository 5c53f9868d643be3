.exits { display: grid; gap: 0.5rem; }
button { justify-content: start; text-align: left; white-space: normal; }
button:hover { background: var(--secondary); }
button:last-child { border-color: var(--primary); background: var(--selected); }
button :global(svg) { flex: none; width: 1.4rem; height: 1.4rem; color: var(--primary-text); }
