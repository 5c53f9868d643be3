.route-map { display: grid; grid-template-columns: minmax(0, 1fr); gap: 0.75rem; align-content: start; }
h2 { margin: 0; }
svg { display: block; width: 100%; }

.frame { position: relative; overflow: hidden; border: 1px solid var(--border); border-radius: 0.75rem; }

/* These come into view clear of the replay's controls, even when those quote the longest line. */
.frame :global(:is(button, [tabindex="0"])) { scroll-margin-block: 12rem 0.5rem; }

/* The curtain, which rises as the debrief opens. */
@media (prefers-reduced-motion: no-preference) {
  .frame::after {
    content: "";
    position: absolute;
    inset: 0;
    background: var(--blackout);
    pointer-events: none;
    animation: rise 1.1s ease-out forwards;
  }
}

@keyframes rise {
  to { translate: 0 -101%; }
}
