.panel.journal { display: flex; flex-direction: column; min-height: 0; outline: none }

ol {
  margin: 0 -0.5rem;
  padding: 0 0.5rem;
  overflow: auto;
  overflow-anchor: none;
  scrollbar-width: thin;
  list-style: none;
}

li { padding: 0.35rem 0 0.75rem; border-top: 1px dashed var(--pencil) }
li header { display: flex; align-items: center; gap: 0.25rem }
li header :global(button:first-of-type) { margin-left: auto }
h3 { margin-right: 0.25rem; color: var(--faded-ink); font-size: 0.85rem; white-space: nowrap }

.tag {
  padding: 0.05rem 0.5rem;
  border-radius: 1rem;
  background: var(--paper-shade);
  font-size: 0.75rem;
}

.tag.good { background: #dcebc8; color: var(--sage) }
.tag.bad { background: #fbd9c8; color: var(--dark-rust) }
.tunes { display: flex; flex-wrap: wrap; align-items: center; gap: 0.5rem; font-size: 1rem }
.take-back { display: flex; margin: 0.25rem 0 0 auto }

/* A long reply shrinks only as far as it can still be read, and then the list scrolls. */
ol :global(.chart) { min-width: calc(var(--beats) * 0.85rem) }

.welcome {
  display: grid;
  justify-items: center;
  gap: 0.9rem;
  padding: 0.75rem 0.5rem;
  text-align: center;
}

blockquote {
  margin: 0;
  padding: 0;
  border: 0;
  color: var(--rust);
  font: italic 1.1rem/1.4 var(--font-heading);
}
