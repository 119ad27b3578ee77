header h2 { margin: 0.15rem 0 0.3rem; font: 600 1.55rem var(--font-letter); }
header p, section > p { margin: 0; }

section { margin-top: 1.75rem; }
h3 { margin: 0 0 0.1rem; }
h4 { margin: 0; color: var(--muted-foreground); font-size: 0.8rem; }

ul {
  display: grid;
  grid-template-columns: repeat(auto-fill, minmax(min(100%, 18rem), 1fr));
  gap: 0.75rem;
  margin: 0.75rem 0;
  padding: 0;
}

li {
  display: flex;
  flex-direction: column;
  gap: 0.5rem;
  margin: 0;
  padding: 0.8rem 1rem;
  border: 1px solid var(--border);
  border-radius: var(--radius);
}

.letter { flex: 1; gap: 0.6em; font-size: 0.95rem; line-height: 1.45; }
li > .link { align-self: start; height: auto; font-size: 0.8rem; text-align: start; white-space: normal; }
li > .small { align-self: start; }

.differences { margin-block: 1rem; font: 1.05rem / 1.6 var(--font-letter); }
