.results { width: min(100%, 96rem); margin-inline: auto; padding: 0.25rem var(--gutter) 3rem; }

h1 { margin-block: 1.1rem 0.5rem; font: 600 1.15rem var(--font-letter); }

.alert { margin-block: 0.5rem; overflow-wrap: anywhere; }

.strip { display: flex; gap: min(5px, 0.4vw); align-items: end; height: 1.9rem; }

.ticks {
  flex: var(--count) 1 0;
  height: 65%;
  background: linear-gradient(90deg, var(--solid) 70%, transparent 0) 0 0 / max(3px, 100% / var(--count));
  cursor: pointer;
  transition: flex-grow 0.25s, height 0.15s;
}
.ticks.open, .ticks:hover { height: 100%; }
.loose { --solid: light-dark(#aaa496, #6d6a62); }

.workbench {
  display: grid;
  grid-template-columns: 16rem minmax(0, 1fr);
  gap: 1.5rem;
  align-items: start;
  margin-top: 1.25rem;
}

nav {
  position: sticky;
  top: calc(1rem + var(--covered));
  display: grid;
  gap: 2px;
  max-height: calc(100dvh - 2rem - var(--covered));
  padding: 2px;
  overflow-y: auto;
}

nav button {
  display: grid;
  grid-template-columns: auto 1fr auto;
  gap: 0.6rem;
  align-items: baseline;
  padding: 0.6rem 0.7rem;
  border-radius: var(--radius);
  text-align: start;
}
nav button::before { content: ""; width: 0.65rem; height: 0.65rem; border-radius: 2px; background: var(--solid); }
nav button:hover { background: color-mix(in srgb, var(--paper) 60%, transparent); }
nav button[aria-current="true"] { background: var(--paper); box-shadow: 0 0 0 1px var(--border); font-weight: 600; }

.title { overflow-wrap: anywhere; }
.count { color: var(--muted-foreground); font-variant-numeric: tabular-nums; }

@media (width < 56rem) {
  .workbench { grid-template-columns: minmax(0, 1fr); gap: 0.75rem; }
  nav { position: static; max-height: 16.5rem; }
  nav button { padding-block: 0.4rem; }
}

@media (prefers-reduced-motion: reduce) {
  .ticks { transition: none; }
}
