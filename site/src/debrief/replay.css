/* The form is taller than most windows, so the controls stay in view beside any part of it. */
.replay {
  position: sticky;
  top: 0;
  z-index: 2;
  display: grid;
  grid-template-columns: 6.5rem 1fr auto;
  gap: 0.5rem 0.75rem;
  align-items: center;
  padding-block: 0.5rem;
  background: var(--background);
}

input { width: 100%; }
.position { min-width: 4.5rem; text-align: right; }
.quote { grid-column: 1 / -1; }
