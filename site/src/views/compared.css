.compared { display: grid; grid-template-columns: minmax(0, 1fr); gap: 0.2rem; min-width: 0 }
.difference { color: var(--dark-rust); font-size: 0.8rem; font-weight: 600; line-height: 1.3 }
