@import "stet/look";

@palette { color: #f5b840; gray: cool }

:root {
  --font-size: 15px;
  --font-heading: "Iowan Old Style", Georgia, "Liberation Serif", serif;
  --font-speech: ui-monospace, "Cascadia Mono", Menlo, Consolas, "DejaVu Sans Mono", monospace;
  --blackout: #07090c;
  --paper: #fbf8f1;
  --paper-ink: #20242b;
  --paper-muted: #5d6470;
}

.page { min-height: 100dvh; }
p { margin: 0; }
h2 { font-family: var(--font-heading); font-size: 1.4rem; }

/* A screen's heading takes the focus when that screen appears, but it isn't a control. */
h1:focus { outline: none; }

.eyebrow {
  color: var(--muted-foreground);
  font: 600 0.75rem/1.4 var(--font-sans);
  letter-spacing: 0.09em;
  text-transform: uppercase;
}

/* Something that the reader said. */
.quote {
  padding: 0.5rem 0.75rem;
  border-radius: 0.45rem;
  background: var(--blackout);
  color: #f7f4ec;
  font: 0.85rem/1.5 var(--font-speech);
  overflow-wrap: anywhere;
}

/* An option with a title and a line about it. */
.choice {
  display: flex;
  gap: 0.75rem;
  align-items: start;
  width: auto;
  padding: 0.7rem 1rem;
  border: 1px solid var(--border);
  border-radius: 0.7rem;
  cursor: pointer;
}

.choice:has(:checked) { border-color: var(--primary); background: var(--selected); }
.choice small { display: block; color: var(--muted-foreground); font-size: 0.87rem; }

/* Stet's look gives what's chosen the system's text color, so no fill of ours may go behind that. */
@media (forced-colors: active) {
  [aria-selected=true], [aria-current=page] {
    background: Highlight !important;
    color: HighlightText !important;
    forced-color-adjust: none;
  }

  .choice:has(:checked) { outline: 3px solid Highlight; outline-offset: -1px; }
}

kbd.shortcut { gap: 2px; }

kbd:not(.shortcut) {
  padding: 0 0.3rem;
  border: 1px solid #59616d;
  border-bottom-width: 2px;
  border-radius: 0.25rem;
  background: var(--blackout);
  color: #f7f4ec;
  font: 600 0.75rem/1.35 var(--font-sans);
}
