header { display: flex; flex-wrap: wrap; gap: 0.5rem 1rem; align-items: center; margin-bottom: 0.75rem; }

.facts { display: flex; flex: 1 1 70%; flex-wrap: wrap; gap: 0.1rem 1.2rem; margin: 0; padding: 0; color: var(--muted-foreground); }
.facts li { display: flex; gap: 0.3rem; align-items: center; margin: 0; }

/* The title reads as a heading until it's pointed at. */
input {
  flex: 1 1 22rem;
  width: auto;
  height: auto;
  margin-inline-start: -0.5rem;
  padding: 0.15rem 0.45rem;
  border-color: transparent;
  background: none;
  box-shadow: none;
  font: 600 clamp(1.15rem, 4vw, 1.55rem) var(--font-letter);
  text-overflow: ellipsis;
}
input:hover, input:focus { border-color: var(--input); }

.pane { padding-top: 1.4rem; }
