section {
  display: grid;
  grid-template-columns: repeat(5, minmax(0, 1fr)) auto;
  gap: 0.75rem 1.75rem;
  align-items: start;
  padding-block: 0.8rem;
  border-block: 1px solid var(--border);
}

.slider { display: grid; gap: 0.15rem; }
label { font-weight: 600; }
input { width: 100%; margin: 0; }
small { min-height: 2lh; color: var(--muted-foreground); font-size: 0.8rem; line-height: 1.35; }
b { color: var(--foreground); font-variant-numeric: tabular-nums; }
button { align-self: center; margin-inline-start: -0.75rem; }

@media (width < 56rem) {
  section { grid-template-columns: repeat(auto-fill, minmax(9rem, 1fr)); gap: 0.6rem 1.25rem; }
  button { margin-inline-start: 0; }
}
