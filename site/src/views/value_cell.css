/* The button covers its cell, even an empty one. */
:global(td.value):has(> button) { position: relative; }
button { display: block; width: 100%; min-height: 1lh; overflow: hidden; text-overflow: inherit; white-space: inherit; cursor: text; }
button::after { content: ""; position: absolute; inset: 2px; border-radius: var(--radius); }
button:hover::after { box-shadow: inset 0 0 0 1px var(--solid); }
button:focus-visible { outline: none; }
button:focus-visible::after { outline: 2px solid var(--primary); outline-offset: -2px; }

/* The field lies over the cell, so that nothing moves under the pointer when it opens or closes. */
:global(td.value):has(> form) { overflow: visible; }
button:has(+ form) { color: transparent; }
form { position: absolute; inset: 2px auto 2px 2px; z-index: 1; display: flex; min-width: calc(100% - 4px); margin: 0; }
input { flex: 1; width: auto; min-width: 6rem; max-width: 55vw; height: 100%; background: var(--paper); color: inherit; field-sizing: content; }

p {
  max-width: 19rem;
  margin: 0;
  padding: 0.5rem 0.7rem;
  background: var(--paper);
  border: 1px solid var(--border);
  border-radius: var(--radius);
  box-shadow: var(--paper-shadow);
  white-space: normal;
}
