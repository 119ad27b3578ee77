/* It stays in sight, since a save can fail anywhere down a long table. */
.unsaved { position: sticky; top: 0.5rem; z-index: 5; margin: 0.25rem var(--gutter); }
