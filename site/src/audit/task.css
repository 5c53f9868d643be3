.task { display: grid; grid-area: task; gap: 0.9rem; align-content: start; }
h2 { margin: 0; }

.papers { display: grid; grid-template-columns: repeat(auto-fit, minmax(10rem, 1fr)); gap: 0.9rem; }
.paper { overflow: hidden; border-radius: 0.6rem; background: var(--paper); color: var(--paper-ink); }
.paper p { display: grid; gap: 0.1rem; }

.staff-badge {
  display: flex;
  flex-wrap: wrap;
  gap: 0.25rem 0.75rem;
  align-items: center;
  padding: 0.75rem 0.9rem;
  border-top: 0.6rem solid #24635a;
  rotate: -1deg;
}

.staff-badge :global(svg) { width: 2.4rem; height: 2.4rem; color: #24635a; stroke-width: 1.4; }

.ticket { border-bottom: 0.6rem solid #f0903c; rotate: 1deg; }
.ticket p { padding: 0.45rem 0.9rem; }
.ticket .band { display: flex; gap: 0.5rem; align-items: center; background: #f0903c; font-weight: 700; }
.total { font: 700 1.4rem var(--font-speech); text-align: right; }
