/* layout.stet gives text the widths that it has in these fonts. */
.form { fill: var(--paper-ink); font: 14px Arial, Helvetica, "Liberation Sans", sans-serif; }
text { dominant-baseline: central; }

/* Each word has a halo in the color of what it's printed on, which breaks the route behind it. */
.words { --ground: var(--paper); }
.words text { stroke: var(--ground); stroke-width: 7; stroke-linejoin: round; paint-order: stroke; }
.answer, .cue, .toggle { --ground: white; }
.invalid :is(.answer, .cue), .invalid .box { --ground: #fff4f2; }
.on.toggle, .confirmation { --ground: #dcefe8; }
.underlined { --ground: #efeadc; }
.send { --ground: #24635a; }

.sheet { fill: var(--paper); }
.banner, .send rect, .on .tickbox { fill: #24635a; }
.company { fill: white; font: italic 700 21px var(--font-heading); }
.title { font-size: 27px; font-weight: 700; }
.heading { font-size: 19px; font-weight: 700; }
.rule { fill: #e2dccd; }
.label { font-size: 13px; font-weight: 700; }
.hint { fill: var(--paper-muted); font-size: 12px; }
.underlined rect { fill: var(--ground); }
.underlined text { fill: #1c5a51; text-decoration: underline; }

/* A halo would eat into a link's underline, so that has a patch behind it instead. */
.words .underlined text { stroke: none; }

.box, .toggle rect { fill: white; stroke: #8d9199; }
.invalid .box { fill: var(--ground); stroke: #bd2a1e; stroke-width: 2; }
.error { fill: #bd2a1e; font-size: 12px; font-weight: 700; }
.tick { fill: none; stroke-width: 2.5; }
.on .tick { stroke: white; }
.on.toggle rect, .confirmation rect { fill: var(--ground); stroke: #24635a; stroke-width: 2; }
.send text { fill: white; font-weight: 700; }
