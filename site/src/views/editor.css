h2 { font-family: var(--font-letter); overflow-wrap: anywhere; }
form { max-width: none; }
.halves { display: grid; grid-template-columns: minmax(0, 3fr) minmax(0, 2fr); gap: 1rem 1.5rem; align-items: start; }

.writing { display: grid; grid-template-columns: minmax(0, 1fr); gap: 0.4rem; }
textarea { field-sizing: fixed; height: min(22rem, 42vh); max-height: none; font: 1.05rem / 1.55 var(--font-letter); }

section { display: grid; grid-template-columns: minmax(0, 1fr); gap: 0.4rem; }
section > p { margin: 0; overflow-wrap: anywhere; }
.forecast { font-weight: 600; }

.losses { max-height: min(22rem, 42vh); padding: 0.8rem 1rem; border: 1px solid var(--border); border-radius: var(--radius); overflow-y: auto; }
.losses :global(button) { margin-top: 1rem; }
h3 { margin: 1.1rem 0 0.2rem; color: var(--muted-foreground); font-size: 0.8rem; }
h3:first-child { margin-top: 0; }
.letter { font-size: 0.95rem; line-height: 1.45; }

@media (width < 48rem) {
  .halves { grid-template-columns: minmax(0, 1fr); }
}
