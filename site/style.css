@import "stet/look";

@palette { color: #b5432a; gray: warm }

:root {
  --font-heading: Rockwell, "Roboto Slab", Georgia, "DejaVu Serif", serif;
  --radius: 10px;
  --ground: #2a1626;
  --paper: #fdf3df;
  --paper-shade: #f4e4c4;
  --pencil: #e0c9a2;
  --ink: #38202a;
  --faded-ink: #755648;
  --rust: #b5432a;
  --dark-rust: #96301a;
  --sage: #33693f;
  --gold: #ffcf6b;
}

html, body, main { background: var(--ground) }
main { min-height: 100dvh; outline: none }
h2, h3 { margin: 0; font-family: var(--font-heading) }
p { margin: 0 }

/* A notice isn't on paper, so its buttons keep the colors that go with it. */
button:where(:not(#notices *, .toast *)) {
  &:where(:not(.primary, .danger, .plain, .link, .ghost), .ghost:hover:enabled) {
    background-color: var(--paper-shade);
  }

  &:where(:not(.primary, .danger, .plain, .link, .ghost):hover:enabled) {
    background-color: var(--pencil);
  }
}

/* Each step of the scale has its color, wherever a note is drawn. */
.step-1 { --note: #ff8a75 }
.step-2 { --note: #ffad5c }
.step-3 { --note: #f7d44f }
.step-4 { --note: #a5d66f }
.step-5 { --note: #63d3c3 }
.step-6 { --note: #8ab8ff }
.step-7 { --note: #d2a3f7 }

.sky-dusk {
  --sky: #35205a, #a8436c 45%, #ffa257 80%;
  --far: #d5655a; --middle: #933a50; --near: #56233f;
  --sun: #ffe2a0; --sun-level: 258px; --starlight: 0.35;
}

.sky-night {
  --sky: #0c1033, #232c66 50%, #5560a0 85%;
  --far: #434684; --middle: #33306a; --near: #2c2048;
  --sun: #e9edff; --sun-level: 236px; --starlight: 0.9;
}

.sky-dawn {
  --sky: #394b86, #b77fa3 48%, #ffd3a1 80%;
  --far: #d9948e; --middle: #a25f75; --near: #5e3350;
  --sun: #fff6d6; --sun-level: 276px; --starlight: 0.15;
}

.sky-noon {
  --sky: #17578c, #4fa3c4 50%, #d9ecd9 82%;
  --far: #e6a778; --middle: #c05f3a; --near: #763329;
  --sun: #fffbe3; --sun-level: 225px; --starlight: 0;
}

.panel {
  display: grid;
  grid-template-columns: minmax(0, 1fr);
  gap: 0.75rem;
  padding: 1rem;
  border-radius: 14px;
  background: var(--paper);
  color: var(--ink);
  box-shadow: 0 10px 30px #0005;
}

.panel > header {
  display: flex;
  align-items: baseline;
  justify-content: space-between;
  gap: 0.5rem;
}

.panel > .row { --gap: 0.25rem }
.panel > .row > .ghost { padding-inline: 0.45rem }
.turn { outline: none }
.panel h2 { font-size: 1.2rem }
.aside { color: var(--faded-ink); font-size: 0.85rem; line-height: 1.35 }

dialog { background: var(--paper); color: var(--ink) }
dialog > header { display: flex; align-items: center; justify-content: space-between }

.camp {
  position: relative;
  display: grid;
  grid-template-columns: repeat(3, minmax(0, 1fr));
  align-items: start;
  gap: 1rem;
  max-width: 88rem;
  margin: 0 auto;
  padding: 0 1rem 2rem;
}

.clues { display: flex; flex-direction: column; gap: inherit }

@media (760px < width <= 1120px) {
  .camp { grid-template: auto 1fr / repeat(2, minmax(0, 1fr)) }
  .clues { grid-row: span 2 }
}

/* The call and the clues stay in sight while the player scrolls through the field guide. That takes
   a window with room for a tune and its buttons under the tallest hunch. In a shorter one, they
   scroll with the page. */
@media (width > 760px) and (height >= 30rem) {
  .clues { position: sticky; top: 1rem; max-height: calc(100dvh - 2rem) }
}

@media (width > 1120px) and (height >= 30rem) {
  .turn { position: sticky; top: 1rem }
}

@media (width <= 760px) or (height < 30rem) {
  .journal { max-height: 28rem }
}

/* On a phone, the reply comes right under the call, and the hunch rides along above the guide. */
@media (width <= 760px) {
  .camp {
    display: flex;
    flex-direction: column;
    align-items: stretch;
    gap: 0.6rem;
    padding-inline: 0.5rem;
  }

  .clues { display: contents }
  .panel { padding: 0.75rem }
  .hunch { position: sticky; z-index: 2; top: 0; order: 1 }
  .field-guide { order: 2 }
}
