.notices { margin: 0 0 0.5rem; padding: 0; list-style: none; color: var(--muted-foreground); overflow-wrap: anywhere; }
.notices:empty { display: none; }
