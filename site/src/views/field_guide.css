ul { margin: 0; padding: 0; list-style: none }

li {
  display: flex;
  align-items: center;
  gap: 0.5rem;
  margin: 0;
  padding: 0.3rem 0;
  border-top: 1px dashed var(--pencil);
}

h3 { font-size: 0.95rem; line-height: 1.3 }
.words { flex: 1; min-width: 0 }
.words p { font-size: 0.8rem; line-height: 1.25 }

.example {
  display: flex;
  flex: none;
  align-items: center;
  justify-content: center;
  gap: 0.25rem;
  width: 9.75rem;
  padding: 0.2rem;
  border-radius: 8px;
  color: var(--faded-ink);
  font-size: 0.74rem;
}

.example:hover { background: var(--paper-shade) }

.marks { display: grid; gap: 3px }

.marks button {
  display: grid;
  place-content: center;
  width: 1.9rem;
  height: 1.6rem;
  min-height: 0;
  border: 1px solid var(--pencil);
  border-radius: 6px;
  color: var(--faded-ink);
}

.marks button:hover { background: var(--paper-shade) }

.marks .suspect[aria-pressed="true"] {
  border-color: #d9a53f;
  background: var(--gold);
  color: var(--ink);
}

.marks .rule-out[aria-pressed="true"] {
  border-color: var(--ink);
  background: var(--ink);
  color: var(--paper);
}

.ruled-out :is(.words, .example) { opacity: 0.4 }
.ruled-out h3 { text-decoration: line-through }

@media (pointer: coarse) {
  .marks button { width: 2.3rem; height: 2rem }
}
