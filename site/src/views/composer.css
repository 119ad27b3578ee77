.answers { display: grid; gap: 0.5rem; }
.answers > label { font: 600 0.85rem / 1.5 var(--font-tag); }
.answers > .row { margin-top: 0.5rem; }

.answer { display: grid; grid-template-columns: 7rem minmax(0, 1fr); gap: 0.5rem; align-items: center; }
.answer label { display: block; justify-self: start; font-size: 0.78rem; overflow-wrap: anywhere; }
