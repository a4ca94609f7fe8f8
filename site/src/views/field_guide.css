ul { margin: 0; padding: 0; list-style: none }
li { display: flex; align-items: center; gap: 0.5rem; margin: 0; padding: 0.3rem 0; border-top: 1px dashed var(--pencil) }
h3 { font-size: 0.95rem; line-height: 1.3 }
.words { flex: 1; min-width: 0 }
.words p { font-size: 0.8rem; line-height: 1.25 }
.example { display: flex; flex: none; align-items: center; justify-content: center; gap: 0.25rem; width: 9.75rem; padding: 0.2rem; border-radius: 8px; color: var(--faded-ink); font-size: 0.74rem }
.example:hover { background: var(--paper-shade) }
