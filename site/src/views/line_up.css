section + section { margin-top: 1.1rem; padding-top: 1rem; border-top: 1px solid var(--border); }

h3 { margin: 0 0 0.3rem; font-size: 0.8rem; }
h3 .muted { font-weight: 400; }

.unchanging { margin: 0; color: var(--muted-foreground); font: 1rem / 1.5 var(--font-letter); }
.link { margin-top: 0.3rem; font-size: 0.8rem; }

/* The tables are packed tight and unruled, so that each row still reads as a sentence. */
.versions :global(table) { width: auto; min-width: 0; }
.versions :global(:is(th, td)) { height: auto; padding: 1px 0.2rem; border: 0; box-shadow: none; }
.versions :global(th) { font: 600 0.72rem / 1.8 var(--font-tag); }
.versions :global(td) { font: 0.92rem / 1.6 var(--font-letter); }
.versions :global(.wording) { color: var(--muted-foreground); }
.versions :global(:is(th, td):first-child) { padding-inline: 0 1rem; color: var(--muted-foreground); font: 0.78rem var(--font-sans); }

mark { display: block; padding-inline: 0.3em; border-radius: 0.25em; background: var(--wash); color: var(--ink); }
