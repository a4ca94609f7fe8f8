.help { width: min(36rem, 100vw - 1.5rem); max-width: none }
ol { margin: 0 0 1rem; padding-left: 1.25rem }
li + li { margin-top: 0.5rem }
b, li::marker { color: var(--rust); font-weight: 700 }

.help :global(dl) {
  display: grid;
  grid-template: repeat(7, auto) / 1fr 1fr;
  grid-auto-flow: column;
  gap: 0 2.5rem;
  margin: 0.5rem 0 0;
}
