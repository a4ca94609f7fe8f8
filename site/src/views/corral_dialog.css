/* It hangs from the top, so that the grid stays under the finger as the steps grow. */
.corral {
  width: min(70rem, 100vw - 1rem);
  max-width: none;
  max-height: calc(100dvh - 1rem);
  margin-block: 0.5rem auto;
  padding: clamp(0.75rem, 2vw, 1.5rem);
}

.corral > :global(header) { margin: 0 }
h2 { flex: 1; font-size: 1.2rem; outline: none }
.corral > p { margin-block: 0 0.75rem }

.pens { display: grid; grid-template-columns: minmax(0, 1fr); align-items: start; gap: 1rem }

/* The two hunches stay side by side for as long as there's room. */
@media (700px < width <= 1060px) {
  .pens { grid-template-columns: repeat(2, minmax(0, 1fr)) }
  .practiced { grid-column: span 2 }
}

@media (width > 1060px) {
  .pens { grid-template-columns: repeat(3, minmax(0, 1fr)) }
}

section { display: grid; grid-template-columns: minmax(0, 1fr); gap: 0.5rem; outline: none }
section header { display: flex; align-items: center; justify-content: space-between; gap: 0.5rem }
h3 { font-size: 1.05rem }
h4 { margin: 0; color: var(--faded-ink); font-size: 0.85rem }
.row { --gap: 0.25rem }
.telling { min-height: 1.5em; font-weight: 600 }
.real { padding: 0.4rem 0.6rem; border-radius: 8px; background: var(--paper-shade); font-size: 1rem }
