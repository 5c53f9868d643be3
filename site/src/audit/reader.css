.reader {
  display: grid;
  grid-template: minmax(5rem, 1fr) auto / minmax(0, 1fr);
  border: 1px solid var(--border);
  border-radius: 1rem;
  background: var(--blackout);
}

/* The transcript scrolls in whatever room is left, and asks for none itself. */
.history {
  display: flex;
  flex-direction: column;
  contain: size;
  overflow-y: auto;
  padding: 1rem 1.25rem 0.5rem;
  border-radius: 1rem 1rem 0 0;
}

.history:focus-visible { outline: 2px solid var(--primary); outline-offset: -2px; }

.opening { margin: auto; padding: 1rem; color: var(--muted-foreground); text-align: center; }
ol { margin: 0; padding-left: 3rem; color: #a4adba; font: 0.85rem/1.6rem var(--font-speech); }
li { margin: 0; overflow-wrap: anywhere; }
li:hover { color: var(--foreground); }
li button { float: right; height: 1.6rem; min-height: 0; color: inherit; opacity: 0.5; }
li:hover button { opacity: 1; }
li::marker { color: #77808d; }

#reader {
  --inset: 1.1rem;

  display: grid;
  gap: 0.75rem;
  grid-template-rows: auto 1fr auto;
  min-height: 13rem;
  margin: 0.5rem;
  padding: var(--inset) 1.25rem;
  border-radius: 0.6rem;
  background: #12161c;
}

#reader:focus-within { outline: 2px solid var(--primary); outline-offset: -2px; }

#reader, #mode, #announcement, #announcement-start { scroll-margin-top: var(--top-bar); }
#draft { scroll-margin-top: calc(var(--top-bar) + 0.5rem); }
#mode { display: flex; flex-wrap: wrap; gap: 0 0.5rem; align-items: center; color: var(--muted-foreground); font-size: 0.9rem; }
#announcement { position: relative; display: grid; gap: 1rem; align-self: start; max-height: 100%; }
#announcement-start { position: absolute; top: 0; }

/* If the window can't hold both the announcement and the typing box, the announcement scrolls. */
#reader:has(#draft) {
  grid-template-rows: auto minmax(0, 1fr) auto;
  max-height: calc(100dvh - var(--top-bar) + 2 * var(--inset));
}

#reader:has(#draft) #announcement { overflow-y: auto; }

/* These share one place, so that the keypad stays still as a press on it takes the focus. */
.when-focused, .when-unfocused { grid-area: 3 / 1; align-self: end; }
#reader:focus-within .when-unfocused, #reader:not(:focus-within) .when-focused { visibility: hidden; }

.prompt { color: var(--muted-foreground); font-size: 0.9rem; font-weight: 400; }
#draft { color: var(--foreground); font: 1.1rem var(--font-speech); }
