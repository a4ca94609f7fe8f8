.hunch { gap: 0.4rem; outline: none }
.hunch > p { min-height: 2.3rem }
.fit { color: var(--rust); font-weight: 600 }
.fit.full { color: var(--sage) }

ul.chips {
  display: flex;
  flex-wrap: wrap;
  gap: 0.3rem;
  min-height: 2.3rem;
  margin: 0;
  padding: 0;
}

.chips :global(li) {
  display: flex;
  align-items: center;
  gap: 0;
  margin: 0;
  padding: 0 0.1rem;
  border: 1px solid #d9a53f;
  border-radius: 8px;
  background: var(--gold);
}

.name { font-size: 0.82rem; font-weight: 600 }

.chips :global(button) {
  display: grid;
  place-content: center;
  width: 20px;
  min-width: 0;
  height: 34px;
  min-height: 0;
  padding: 8px 4px;
  background-color: transparent;
}

.mismatch {
  display: flex;
  flex-wrap: wrap;
  align-items: center;
  gap: 0.2rem 0.75rem;
  margin-top: 0.4rem;
  padding: 0.25rem 0.6rem;
  border-radius: 8px;
  background: #fbe3cd;
  font-size: 0.85rem;
}

.mismatch p { color: var(--dark-rust); font-size: 0.8rem }
