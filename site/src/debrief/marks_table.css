h2 { margin: 0 0 0.75rem; }
small { display: block; max-width: 16rem; color: var(--muted-foreground); overflow-wrap: anywhere; white-space: normal; }
