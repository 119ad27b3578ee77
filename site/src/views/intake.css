.intake {
  display: grid;
  grid-template-columns: minmax(0, 5fr) minmax(0, 6fr);
  gap: 4rem;
  align-items: center;
  width: min(100%, 74rem);
  margin: auto;
  padding: 2.5rem var(--gutter);
}

h1 { font: 600 clamp(2rem, 3.6vw, 2.9rem) / 1.1 var(--font-letter); letter-spacing: -0.02em; }
.pitch > p { margin-block: 1rem 2rem; font-size: 1.1rem; color: var(--muted-foreground); }

figure { display: grid; justify-items: center; width: fit-content; margin: 0; }
figure :global(svg) { margin-block: 0.9rem; width: 1.5rem; height: 1.5rem; color: var(--muted-foreground); }

.slip {
  width: 100%;
  margin: 0;
  padding: 0.7rem 1.4rem;
  background: var(--paper);
  border: 1px solid var(--border);
  border-radius: 3px;
  box-shadow: var(--paper-shadow);
  font: 1.1rem / 1.5 var(--font-letter);
}
.slip:nth-child(1) { rotate: -1.6deg; }
.slip:nth-child(2) { rotate: 1deg; translate: 0.8rem; }
.slip:nth-child(3) { rotate: -0.6deg; translate: 0.2rem; }
.recovered { padding-block: 1rem; border: 4px solid transparent; border-image: var(--airmail) 4; }

form { display: grid; gap: 1rem; max-width: none; background: var(--paper); box-shadow: var(--paper-shadow); }
textarea { field-sizing: fixed; height: min(20rem, 42vh); max-height: none; font-family: var(--font-letter); }
.tally { min-height: 2lh; margin: 0; color: var(--muted-foreground); overflow-wrap: anywhere; }
.tally strong { color: var(--foreground); }

@media (width < 56rem) {
  .intake { grid-template-columns: minmax(0, 1fr); gap: 2rem; padding-block: 1.5rem; }
  .slip { padding-inline: 0.9rem; font-size: 1rem; }
}
