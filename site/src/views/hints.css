button { align-self: center }

.hint {
  padding: 0.5rem 0.75rem;
  border-radius: 8px;
  background: var(--paper-shade);
  font: italic 0.9rem/1.4 var(--font-heading);
}
