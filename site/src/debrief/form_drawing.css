/* layout.stet gives text the widths that it has in these fonts. */
.form { fill: var(--paper-ink); font: 14px Arial, Helvetica, "Liberation Sans", sans-serif; }
text { dominant-baseline: central; }

.sheet { fill: var(--paper); }
.banner, .send rect, .on .tickbox { fill: #24635a; }
.company { fill: white; font: italic 700 21px var(--font-heading); }
.title { font-size: 27px; font-weight: 700; }
.heading { font-size: 19px; font-weight: 700; }
.rule { fill: #e2dccd; }
.label { font-size: 13px; font-weight: 700; }
.hint { fill: var(--paper-muted); font-size: 12px; }
.underlined rect { fill: #efeadc; }
.underlined text { fill: #1c5a51; text-decoration: underline; }

.box, .toggle rect { fill: white; stroke: #8d9199; }
.invalid .box { fill: #fff4f2; stroke: #bd2a1e; stroke-width: 2; }
.error { fill: #bd2a1e; font-size: 12px; font-weight: 700; }
.tick { fill: none; stroke-width: 2.5; }
.on .tick { stroke: white; }
.on .toggle rect, .confirmation rect { fill: #dcefe8; stroke: #24635a; stroke-width: 2; }
.send text { fill: white; font-weight: 700; }
