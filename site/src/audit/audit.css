.audit {
  /* The bar's height is fixed, so that what's below it knows how far to keep clear of it. */
  --top-bar: 3.75rem;

  display: grid;
  grid-template: "top top top" auto "task console findings" 1fr / 16.5rem minmax(0, 1fr) 16.5rem;
  gap: 1rem 1.5rem;
  max-width: 90rem;
  margin: auto;
  padding: 0 1.25rem 1.25rem;
}

header {
  position: sticky;
  top: 0;
  z-index: 1;
  display: flex;
  grid-area: top;
  gap: 1rem;
  align-items: center;
  height: var(--top-bar);
  border-bottom: 1px solid var(--border);
  background: var(--background);
}

/* A control that gets the focus comes into view clear of the bar, with room for its ring. */
.audit > :global(:not(header, dialog) :is(button, [tabindex="0"])) {
  scroll-margin-block: calc(var(--top-bar) + 0.5rem) 0.5rem;
}

h1 { margin: 0; font-size: 1.3rem; }
header p { margin-right: auto; }

/* It fits the window, unless the announcement needs more room than that. */
.console {
  display: grid;
  grid-area: console;
  grid-template: 1fr auto / minmax(0, 1fr);
  gap: 1rem;
  align-self: start;
  min-height: clamp(31rem, 100dvh - 6rem, 52rem);
}

@media (width < 68rem) {
  .audit { grid-template: "top top" "task console" "findings findings" / 16.5rem minmax(0, 1fr); }
}

@media (width < 46rem) {
  .audit { grid-template: "top" "task" "console" "findings" / minmax(0, 1fr); padding-inline: 0.75rem; }
  h1 { flex: 1; font-size: 1rem; }
  header p { display: none; }
}

/* The title keeps to two lines, and the switch's words wrap to make room for it. */
@media (width < 28rem) {
  header { gap: 0.5rem; }
  h1 { font-size: 0.9rem; line-height: 1.2; }
  header :global(label) { flex: 0 0 5.75rem; align-items: center; line-height: 1.2; }
}
