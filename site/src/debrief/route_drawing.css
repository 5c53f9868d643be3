/* Each way of moving has its own dashes, so that the route doesn't depend on color. */
.leg { fill: none; stroke-linecap: round; opacity: 0.72; }
.by_line { stroke: #566173; stroke-dasharray: 0.1 5; opacity: 1; }
.by_field { stroke: #1f66d6; }
.by_heading { stroke: #8b35c9; stroke-dasharray: 12 7; }
.by_link { stroke: #0b8577; stroke-dasharray: 9 6 0.1 6; }
.by_list { stroke: #c2187a; stroke-dasharray: 7 5 0.1 5 0.1 5; }
.carried { stroke: #d35400; stroke-dasharray: 3 7; }

.arrowhead { fill: context-stroke; }
.stop { fill: white; stroke: var(--paper-ink); stroke-width: 2; }
.cursor { fill: #f5b84040; stroke: var(--paper-ink); stroke-width: 2.5; scroll-margin: 9rem; }

ul { display: flex; flex-wrap: wrap; gap: 0.25rem 1rem; margin: 0; padding: 0; font-size: 0.85rem; }
li { display: flex; gap: 0.35rem; align-items: center; margin: 0; }
