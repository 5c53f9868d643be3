/* Its height is fixed, so that the tabs stay still as the sublist changes. Only the rows scroll. */
.elements {
  display: grid;
  grid-template: auto auto minmax(0, 1fr) auto / minmax(0, 1fr);
  gap: 0.5rem;
  height: min(34rem, 100dvh - 6rem);
}

header { display: flex; gap: 1rem; align-items: center; justify-content: space-between; }
h2 { margin: 0; }
.keys { font-size: 0.87rem; }

#rows { overflow-y: auto; padding: 0.3rem; border-radius: 0.6rem; background: var(--blackout); }

[role=option] {
  padding: 0.35rem 0.6rem;
  border-radius: 0.4rem;
  font: 0.85rem/1.5 var(--font-speech);
  overflow-wrap: anywhere;
  cursor: pointer;
  scroll-margin: 0.3rem;
}

[role=option]:hover { background: var(--muted); }
[role=option][aria-selected=true] { background: var(--selected); }

/* The chosen row shows the focus, in place of the list. */
#rows:focus { outline: none; }
#rows:focus [aria-selected=true] { outline: 2px solid var(--primary); outline-offset: -2px; }

@media (forced-colors: active) {
  #rows:focus [aria-selected=true] { outline-color: HighlightText; outline-offset: -4px; }
}

@media (height < 24rem) {
  .elements { grid-template-rows: auto auto minmax(0, 1fr); gap: 0.25rem; }
  .keys { display: none; }
}
