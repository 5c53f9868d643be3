.barriers { display: grid; gap: 0.75rem; align-content: start; }
h2, h3 { margin: 0; }
h3 { flex: 1; font-size: 1rem; }

article, .pin { --tone: #bd2a1e; }
.found { --tone: #1c7a45; }

article { display: grid; gap: 0.6rem; padding: 1rem; border: 1px solid var(--border); border-radius: 0.75rem; }
header { display: flex; gap: 0.6rem; align-items: center; }
small { display: block; margin-top: 0.2rem; color: var(--muted-foreground); }
.trigger { font-weight: 600; }
.visit { justify-self: start; font-size: 0.9rem; }

.numeral {
  flex: 0 0 1.7rem;
  border-radius: 50%;
  background: var(--tone);
  color: white;
  font-weight: 700;
  line-height: 1.7rem;
  text-align: center;
}

dl { display: grid; grid-template-columns: auto 1fr; gap: 0.3rem 0.6rem; align-items: center; margin: 0; }
dt { font-size: 0.85rem; }
dd { margin: 0; }
dd.mended { background: var(--success-soft); color: var(--foreground); }

.pin circle { fill: var(--tone); stroke: white; stroke-width: 2; }
.pin text { fill: white; font-weight: 700; text-anchor: middle; dominant-baseline: central; }
