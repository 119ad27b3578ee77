.columns { --gap: 2rem; margin-block: 1rem; }
h3 { margin-block: 0 0.6rem; color: var(--muted-foreground); font-size: 0.8rem; }
section :global(.letter) { gap: 1lh; font-size: 1rem; }
.link { padding-inline: 0.4rem; text-decoration: underline; }
.hint { margin-block: 0 0.75rem; }
