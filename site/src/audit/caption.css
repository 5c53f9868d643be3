.caption { display: flex; flex-wrap: wrap; gap: 0.5rem 1.25rem; font: 1.3rem/1.3 var(--font-speech); }
.piece { overflow-wrap: anywhere; }

.piece::after {
  display: block;
  margin-top: 0.25rem;
  padding-top: 0.2rem;
  border-top: 1px solid;
  font: 600 0.65rem var(--font-sans);
  letter-spacing: 0.1em;
  opacity: 0.75;
}

.name { color: #f7f4ec; }
.role { color: #f5b840; }
.state { color: #7fd6cb; }
.name::after { content: "NAME"; }
.role::after { content: "ROLE"; }
.state::after { content: "STATE"; }
