.parts { display: grid; gap: 0.6rem; align-content: start; outline: none; }
h3 { margin: 0; color: var(--muted-foreground); font-size: 0.8rem; font-weight: 600; }
.part + h3 { margin-top: 0.6rem; }

.part { display: grid; grid-template-columns: minmax(0, 1fr); gap: 0.15rem; }

input {
  min-height: 1.8rem;
  height: auto;
  padding-block: 0.15rem;
  border-color: var(--solid, var(--input));
  background: var(--wash, transparent);
  color: var(--ink, inherit);
  font-family: var(--font-tag);
  font-weight: 600;
}

small { display: flex; gap: 0.3em; color: var(--muted-foreground); font-size: 0.78rem; white-space: nowrap; }
.values { overflow: hidden; text-overflow: ellipsis; }
.part p { margin: 0; font-size: 0.8rem; overflow-wrap: anywhere; }
.joining .link { min-height: 0; font-size: inherit; }
