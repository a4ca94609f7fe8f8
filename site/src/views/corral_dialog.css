/* It hangs from the top, so that the grid stays under the finger as the steps grow. */
.corral {
  width: min(70rem, 100vw - 1rem);
  max-width: none;
  max-height: calc(100dvh - 1rem);
  margin-block: 0.5rem auto;
  padding: clamp(0.75rem, 2vw, 1.5rem);
}

h2 { flex: 1 }
.corral > p { margin-block: 0 0.75rem }

.pens {
  display: grid;
  grid-template-columns: repeat(auto-fit, minmax(min(19rem, 100%), 1fr));
  align-items: start;
  gap: 1rem;
}

section { display: grid; grid-template-columns: minmax(0, 1fr); gap: 0.5rem; outline: none }
section header { display: flex; align-items: center; justify-content: space-between; gap: 0.5rem }
h3 { font-size: 1.05rem }
h4 { margin: 0; color: var(--faded-ink); font-size: 0.85rem }
.row { --gap: 0.25rem }
ol { margin: 0; padding: 0; list-style: none }
.step { margin: 0; padding: 0.25rem 0 0.5rem; border-top: 1px dashed var(--pencil); font-size: 1rem }
.step header { justify-content: start }
.step button { margin-left: auto }

.real { padding: 0.4rem 0.6rem; border-radius: 8px; background: var(--paper-shade); font-size: 1rem }
