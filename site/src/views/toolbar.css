nav { display: flex; flex: none; gap: 0.35rem }
nav button { border: 1px solid #fff4; background: #2a162688; color: var(--paper) }
nav button:hover { background: var(--ground) }

@media (width <= 760px) {
  nav { gap: 0.25rem }
  nav button { padding-inline: 0.45rem }
}
