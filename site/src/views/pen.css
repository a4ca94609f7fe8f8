.pen { display: grid; grid-template-columns: minmax(0, 1fr); gap: 0.5rem; outline: none }
header { display: flex; align-items: center; gap: 0.5rem }
h3 { flex: 1; font-size: 1.05rem; white-space: nowrap }
h4 { margin: 0; color: var(--faded-ink); font-size: 0.85rem }
ol { margin: 0; padding: 0; list-style: none }
.step { margin: 0; padding: 0.25rem 0 0.5rem; border-top: 1px dashed var(--pencil); font-size: 1rem }
.step :global(button) { margin-left: auto }
.badge { background: var(--paper-shade) }

.pen :global([role="menuitemcheckbox"]) { background-color: transparent }
.pen :global([role="menuitemcheckbox"]:focus) { background-color: var(--pencil) }
