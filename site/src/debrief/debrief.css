.debrief {
  display: grid;
  grid-template-columns: minmax(0, 1fr);
  gap: 1.5rem;
  max-width: 78rem;
  margin: auto;
  padding: 2rem clamp(0.75rem, 3vw, 1.5rem) 4rem;
}

header { display: flex; flex-wrap: wrap; gap: 1rem; align-items: end; justify-content: space-between; }
h1 { margin: 0.25rem 0 0; font-size: clamp(1.8rem, 4vw, 2.6rem); }
.stats .outcome { font-size: 1.15rem; line-height: 1.6; white-space: normal; }

.uncovered { display: grid; grid-template-columns: minmax(0, 1fr); gap: 2rem; }

@media (width >= 56rem) {
  .uncovered { grid-template: auto 1fr / minmax(0, 3fr) minmax(0, 2fr); }
  .uncovered :global(.barriers) { grid-row: span 2; }
}
