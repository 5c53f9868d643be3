.keypad { display: grid; gap: 0.6rem; container-type: inline-size; }
.strides, .actions { display: flex; gap: 0.4rem; }
.stride { display: grid; flex: auto; gap: 0.3rem; }
.stride button { justify-content: space-between; gap: 0.3rem; padding-inline: 0.5rem; font-size: 0.8rem; }
.actions { flex-wrap: wrap; }
.actions button { flex: auto; }

@container (width < 40rem) {
  .strides { flex-wrap: wrap; }
}

@media (width < 32rem) {
  .caps { display: none; }
  .stride { text-align: center; }
  .stride .eyebrow { letter-spacing: 0; }
  .stride button { justify-content: center; padding-inline: 0.3rem; }
}
