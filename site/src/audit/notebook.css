.notebook { display: grid; grid-area: findings; gap: 0.75rem; align-content: start; outline: none; }
h2 { margin: 0; }
h3 { margin: 0.75rem 0 0; }

ul { display: grid; gap: 0.5rem; margin: 0; padding: 0; }

li {
  display: grid;
  grid-template-columns: 1fr auto;
  align-items: center;
  margin: 0;
  padding: 0.3rem 0.3rem 0.6rem 0.75rem;
  border-radius: 0.5rem;
  background: var(--muted);
}

li strong { color: var(--primary-text); }
li p { grid-column: 1 / -1; font-size: 0.87rem; overflow-wrap: anywhere; }
li .heard { color: var(--muted-foreground); font: 0.78rem/1.5 var(--font-speech); }

dl { display: block; margin: 0; font-size: 0.87rem; }
dt { color: var(--foreground); font-weight: 600; }
dd { margin: 0 0 0.6rem; color: var(--muted-foreground); }
