.map { width: min(38rem, 100vw - 1.5rem); max-width: none }
.stops { display: grid; grid-template-columns: repeat(3, minmax(0, 1fr)); gap: 0.6rem }

.stop {
  position: relative;
  isolation: isolate;
  display: flex;
  flex-direction: column;
  align-items: start;
  gap: 0;
  height: 6.25rem;
  padding: 0.45rem 0.6rem 0.15rem;
  overflow: hidden;
  border-radius: 10px;
  background: linear-gradient(var(--sky));
  color: var(--paper);
  text-align: left;
  text-shadow: 0 1px 2px #0009;
  white-space: normal;
}

/* Each stop has a little skyline in its own colors. */
.stop::before {
  content: "";
  position: absolute;
  z-index: -1;
  inset: 42% 0 0;
  background: linear-gradient(var(--middle), var(--near) 70%);
  clip-path: polygon(0 45%, 42% 55%, 55% 42%, 58% 8%, 70% 8%, 73% 42%, 80% 46%, 83% 22%, 89% 22%, 91% 45%, 100% 50%, 100% 100%, 0 100%);
}

.stop:hover { filter: brightness(1.12) }
.stop[aria-current="true"] { box-shadow: 0 0 0 2px var(--paper), 0 0 0 5px var(--rust) }
.stop b { font: 700 clamp(0.78rem, 3vw, 0.92rem)/1.2 var(--font-heading) }
.stop small { color: inherit }
.stop span { margin-top: auto; color: var(--gold); font-size: 1.1rem }
.link { justify-self: start }
