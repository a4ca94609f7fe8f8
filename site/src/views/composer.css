.composer {
  --lane: 1.75rem;
  display: flex;
  height: calc(7 * var(--lane) + 3.4rem);
  outline: none;
  user-select: none;
  touch-action: manipulation;
}

@media (pointer: coarse) {
  .composer { --lane: 2.15rem }
}

.keys { flex: none; width: 3.4rem; margin-right: 0.25rem }

.keys button {
  display: flex;
  align-items: center;
  justify-content: start;
  gap: 0.35rem;
  width: 100%;
  height: calc(var(--lane) - 2px);
  min-height: 0;
  margin-bottom: 2px;
  padding: 0 0.5rem;
  border-radius: 7px;
  background: var(--note);
  color: var(--ink);
  box-shadow: inset 0 -2px #0002;
}

.keys button:active { translate: 0 1px; box-shadow: none }
.keys button[aria-disabled="true"] { opacity: 0.55 }

.column, .open-lanes { position: relative; flex: 1 1 0; min-width: 0 }

.lane {
  position: relative;
  display: flex;
  align-items: center;
  height: var(--lane);
  min-height: 0;
  margin: 0;
  cursor: pointer;
}

.lane:nth-child(odd) { background: var(--paper-shade) }
.column .lane { justify-content: center; border-right: 1px solid var(--pencil) }

.lane input {
  position: absolute;
  z-index: 1;
  inset: 0;
  width: 100%;
  height: 100%;
  margin: 0;
  border-radius: 0;
  opacity: 0;
  cursor: pointer;
}

.lane span, .open-lanes .lane::before {
  display: grid;
  place-items: center;
  width: 1.5rem;
  height: 1.5rem;
  border: 1.5px solid var(--ink);
  border-radius: 1rem;
  background: var(--note);
  font-size: 0.85rem;
  font-weight: 700;
  line-height: 1;
  opacity: 0;
  transition: width 0.15s;
}

.open-lanes .lane::before { content: "+"; margin-left: 0.6rem }
.long .lane span { width: 100% }

@media (hover: hover) {
  .lane:hover span, .open-lanes .lane:hover::before { opacity: 0.35 }
}

.lane input:checked + span { opacity: 1 }
.lane input:focus-visible + span { outline: 2px solid var(--rust); outline-offset: 2px }

.open-lanes p {
  position: absolute;
  inset: calc(3 * var(--lane)) 0 auto;
  color: var(--faded-ink);
  line-height: var(--lane);
  text-align: center;
  pointer-events: none;
}

.hold, .remove {
  display: grid;
  place-content: center;
  width: calc(100% - 3px);
  height: 1.5rem;
  min-height: 0;
  margin: 0.2rem auto 0;
  padding: 0;
  border-radius: 6px;
  color: var(--faded-ink);
}

.hold { border: 1px solid var(--pencil); font-size: 0.72rem }
.hold[aria-pressed="true"] { border-color: var(--ink); background: var(--ink); color: var(--paper) }
