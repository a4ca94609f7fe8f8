.scene {
  position: relative;
  height: clamp(17rem, 39vh, 23rem);
  overflow: clip;
  background: linear-gradient(var(--sky));
  color: var(--paper);
}

/* The canyon floor fades into the page. */
.scene::after {
  content: "";
  position: absolute;
  inset: auto 0 0;
  height: 1.75rem;
  background: linear-gradient(transparent, var(--ground));
}

header {
  position: relative;
  z-index: 1;
  display: flex;
  align-items: start;
  justify-content: space-between;
  gap: 0.5rem;
  max-width: 88rem;
  margin: 0 auto;
  padding: 0.8rem 1.25rem;
}

h1 {
  color: inherit;
  font-size: clamp(1.05rem, 2.6vw, 1.8rem);
  line-height: 1.15;
  text-shadow: 0 2px #0004;
}

hgroup p { margin: 0; color: #ffe7b5; font-weight: 600; text-shadow: 0 1px #0005 }

.rims {
  position: absolute;
  inset: 0;
  display: flex;
  align-items: end;
  justify-content: space-between;
  max-width: 88rem;
  margin: 0 auto;
}

.rim { display: flex; width: min(19.5rem, 26vw) }

.invitation {
  position: absolute;
  inset: 5.25rem 1.5rem auto;
  font: italic 1.05rem/1.4 var(--font-heading);
  text-align: center;
  text-wrap: balance;
  text-shadow: 0 1px 3px #000a;
}

.songs {
  position: absolute;
  inset: 5rem 25% auto 21%;
  display: flex;
  align-items: center;
  justify-content: space-between;
  gap: 1rem;
  font-size: 1.6rem;
}

.song {
  min-width: 0;
  padding: 0.4em 0.6em;
  border-radius: 0.8em;
  background: #2a1626a6;
  opacity: 0;
  backdrop-filter: blur(3px);
}

.song.begun { opacity: 1; transition: opacity 0.2s }
.song.cowhand { border-bottom-left-radius: 0 }
.song.jackalope { border-bottom-right-radius: 0 }

@media (width <= 760px) {
  .scene { height: 18rem }
  header { padding: 0.6rem 0.75rem }
  hgroup { min-width: 0 }
  hgroup p { font-size: 0.8rem; white-space: nowrap }
  .songs { inset: 4.6rem 0.75rem auto; gap: 0.5rem; font-size: 1rem }
  .rim { width: min(11rem, 44vw) }
}
