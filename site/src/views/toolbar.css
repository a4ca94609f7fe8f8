nav { display: flex; flex: none; gap: 0.35rem }
nav button { border: 1px solid #fff4; background: #2a162688; color: var(--paper) }
nav button:hover { background: var(--ground) }
