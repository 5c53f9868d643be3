.briefing {
  display: grid;
  grid-template-columns: 1.2fr 1fr;
  gap: 2rem 4rem;
  align-content: center;
  align-items: center;
  max-width: 72rem;
  min-height: 100dvh;
  margin: auto;
  padding: 2rem 1.5rem;
}

h1 { margin: 0.75rem 0 1.25rem; font-size: clamp(2.4rem, 6vw, 4.25rem); line-height: 1.04; }
.lead { color: var(--muted-foreground); font-size: 1.15rem; line-height: 1.6; }
.about-hints { margin-top: 0.75rem; }
.back { margin-top: 1.25rem; }

.sample { overflow: hidden; border: 1px solid var(--border); border-radius: 1rem; }
.seen, .heard { display: grid; gap: 0.6rem; padding: 1.25rem 1.5rem; }
.seen { background: var(--paper); color: var(--paper-ink); }
.seen .eyebrow { color: var(--paper-muted); }
.box { height: 2.4rem; border: 2px solid #2563c9; border-radius: 0.4rem; background: white; }
.heard { gap: 1rem; background: var(--blackout); }

.guide { display: grid; grid-column: 1 / -1; grid-template-columns: repeat(auto-fit, minmax(15rem, 1fr)); gap: 1rem; margin: 0; }
.guide > div { display: block; }
dt { color: var(--foreground); font-weight: 600; }
dd { margin: 0.25rem 1.5rem 0 0; color: var(--muted-foreground); }

.setup { grid-column: 1 / -1; max-width: none; }
fieldset { display: grid; grid-template-columns: repeat(auto-fit, minmax(15rem, 1fr)); gap: 1rem; }
.start { display: flex; flex-wrap: wrap; gap: 1rem 1.5rem; align-items: center; margin-top: 0.5rem; }
.start button { min-height: 3rem; padding-inline: 1.5rem; font-size: 1.05rem; }
.start label { display: flex; gap: 0.6rem; align-items: center; }
.start input { width: 5rem; }
.start p { flex: 1 1 16rem; }

@media (width < 56rem) {
  .briefing { grid-template-columns: minmax(0, 1fr); gap: 2rem; }
}
