.victory h2 { color: var(--rust); font-size: 1.4rem; text-align: center; outline: none }
ol { margin: 0; padding: 0; list-style: none }

ol li {
  display: flex;
  flex-wrap: wrap;
  align-items: center;
  justify-content: space-between;
  gap: 0.25rem 0.75rem;
  margin: 0;
  padding: 0.3rem 0;
  border-top: 1px dashed var(--pencil);
  font-size: 0.85rem;
}

/* The words give way to a step as far as they can, and one that still won't fit goes under them. */
ol li > :first-child { flex: 1 }

h3 { font-size: 0.95rem }

.stars { display: flex; margin: 0; padding: 0; list-style: none }

.stars li {
  display: grid;
  flex: 1;
  justify-items: center;
  gap: 0.2rem;
  margin: 0;
  color: var(--faded-ink);
  font-size: 0.8rem;
  text-decoration: line-through;
}

.stars :global(svg) { width: 2.4rem; height: 2.4rem; stroke-width: 1; color: var(--pencil) }
.stars .earned { color: var(--ink); text-decoration: none }
.earned :global(svg) { color: #b87d18; fill: var(--gold) }

@media (prefers-reduced-motion: no-preference) {
  .earned :global(svg) { animation: pin 0.5s 0.2s backwards }
  .earned:nth-child(2) :global(svg) { animation-delay: 0.45s }
  .earned:nth-child(3) :global(svg) { animation-delay: 0.7s }
}

@keyframes pin { from { scale: 0; rotate: -90deg } 70% { scale: 1.3 } }
