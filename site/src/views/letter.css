.optional {
  margin-inline: -0.9rem;
  padding: 0.5rem calc(0.9rem - 1px) 0.6rem;
  border: 1px dashed var(--input);
  border-radius: var(--radius);
}

small { display: block; color: var(--muted-foreground); font: 0.8rem / 1.6 var(--font-sans); }
code { padding: 0; background: none; font: 600 1em var(--font-tag); }

.shortcut-tag { cursor: pointer; }
.shortcut-tag:hover, .ringed { outline: 2px solid var(--solid, var(--ring)); outline-offset: -1px; }
