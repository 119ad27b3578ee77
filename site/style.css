@import "stet/look";

@palette { color: #27499e; gray: warm }

:root {
  --font-letter: Charter, "Iowan Old Style", "Sitka Text", Cambria, Georgia, "Liberation Serif", serif;
  --font-tag: ui-monospace, "SF Mono", Menlo, Consolas, "Liberation Mono", monospace;
  --desk: light-dark(#f5f1e8, #171614);
  --paper: light-dark(#fffefb, #22211e);
  --paper-shadow: 0 1px 2px rgb(60 45 10 / 8%), 0 6px 20px -6px rgb(60 45 10 / 16%);
  --airmail: repeating-linear-gradient(-45deg, #c8453b 0 12px, var(--paper) 0 20px, #3358b4 0 32px, var(--paper) 0 40px);
  --gutter: clamp(1rem, 2.5vw, 2rem);
}

body { background: var(--desk); }

.desk { display: flex; flex-direction: column; min-height: 100dvh; }
.desk::before { content: ""; height: 6px; background: var(--airmail); }

/* How much of the window's top the warning about unsaved work takes. */
.desk { --covered: 0rem; }
.desk:has(> .unsaved) { --covered: 3.25rem; }

.masthead {
  display: flex;
  flex-wrap: wrap;
  gap: 0.25rem 1rem;
  align-items: center;
  justify-content: space-between;
  min-height: 3.4rem;
  padding: 0.4rem var(--gutter);
}

.wordmark { display: flex; gap: 0.5rem; align-items: center; font: 600 1.15rem var(--font-letter); }
.wordmark svg { color: var(--primary-text); }

/* Each field and each template has one of ten highlighter colors. */
.tone-0 { --hue: 255; }
.tone-1 { --hue: 85; }
.tone-2 { --hue: 155; }
.tone-3 { --hue: 355; }
.tone-4 { --hue: 205; }
.tone-5 { --hue: 50; }
.tone-6 { --hue: 305; }
.tone-7 { --hue: 120; }
.tone-8 { --hue: 22; }
.tone-9 { --hue: 280; }

[class*="tone-"] {
  --wash: light-dark(oklch(0.93 0.06 var(--hue)), oklch(0.36 0.06 var(--hue)));
  --solid: oklch(0.7 0.13 var(--hue));
  --ink: light-dark(oklch(0.36 0.09 var(--hue)), oklch(0.92 0.06 var(--hue)));
}

/* A value is marked as if with a highlighter, and a field's name is a tag in the same color. */
mark[class*="tone-"], .tag {
  padding: 0.1em 0.2em;
  border-radius: 0.25em;
  background: var(--wash);
  color: var(--ink);
  box-decoration-break: clone;
}

.tag { padding-inline: 0.4em; font: 600 0.78em / 1.5 var(--font-tag); }

/* A reply or a template, set as it would be read. */
.letter { display: grid; gap: 0.9em; align-content: start; max-width: 44rem; font: 1.1rem / 1.65 var(--font-letter); }
.letter p { margin: 0; white-space: pre-line; overflow-wrap: anywhere; }

/* The open template, or the leftovers. */
.page {
  padding: 1.4rem clamp(1.2rem, 2.2vw, 2rem) 2rem;
  background: var(--paper);
  border: 1px solid var(--border);
  border-radius: var(--radius);
  box-shadow: var(--paper-shadow);
}

/* A letter, with its controls at the side. */
.beside { display: grid; grid-template-columns: minmax(0, 1fr) 18rem; gap: 1.5rem 3rem; align-items: start; }

@media (width < 72rem) {
  .beside { grid-template-columns: minmax(0, 1fr); }
}

.wide-dialog { width: min(64rem, 100vw - 2rem); max-width: none; background: var(--paper); }

.page tr { --row-background: var(--paper); }
.page th { background: var(--paper); }
td.value { padding-inline-end: 0.25rem; color: var(--ink); }
