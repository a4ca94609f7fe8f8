.question { box-shadow: 0 0 0 3px var(--gold), 0 0 40px #ffcf6b55 }
.asking { display: flex; align-items: center; gap: 0.5rem; font-size: 1rem }
.asking > div { flex: 1 }
.asking h2 { font-size: 1.1rem }

.call {
  display: grid;
  place-content: center;
  width: 1.9rem;
  height: 1.9rem;
  border-radius: 50%;
  background: var(--paper-shade);
}

.outcome h2 { margin-bottom: 0.25rem; color: var(--rust) }
.outcome.right h2 { color: var(--sage) }
dl { display: block; margin: 0 }

dl div {
  display: flex;
  align-items: center;
  gap: 0.5rem;
  padding: 0.4rem 0;
  border-top: 1px dashed var(--pencil);
}

dt { flex: none; width: 6.5rem; color: var(--faded-ink) }
dd { min-width: 0; margin: 0; font-size: 1rem }
