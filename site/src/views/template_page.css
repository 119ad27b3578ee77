header { display: flex; flex-wrap: wrap; gap: 0.3rem 1rem; align-items: center; margin-bottom: 0.75rem; }

.facts { display: flex; flex: 100%; flex-wrap: wrap; gap: 0.1rem 1.2rem; margin: 0; padding: 0; color: var(--muted-foreground); }
.facts li { display: flex; gap: 0.3rem; align-items: center; margin: 0; }
