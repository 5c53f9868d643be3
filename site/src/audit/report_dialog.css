form { gap: 0.8rem; }
.place { margin-bottom: -0.4rem; }
fieldset { display: grid; gap: 0.35rem; }
.choice { padding-block: 0.4rem; }
