.victory h2 { color: var(--rust); font-size: 1.4rem; text-align: center; outline: none }
ol { margin: 0; padding: 0; list-style: none }
ol li { display: flex; align-items: center; justify-content: space-between; gap: 0.75rem; margin: 0; padding: 0.3rem 0; border-top: 1px dashed var(--pencil); font-size: 0.85rem }
h3 { font-size: 0.95rem }
