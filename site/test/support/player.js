// This runs in the built page, and has a player's moves for the scripts to make there.
const stepNames = ["do", "re", "mi", "fa", "sol", "la", "ti"];

async function until(find) {
  for (;;) {
    await new Promise((resolve) => setTimeout(resolve, 20));
    const found = find();
    if (found) return found;
  }
}

async function click(label) {
  const isWanted = (button) => (button.ariaLabel ?? button.textContent) === label && !button.disabled;
  (await until(() => [...document.querySelectorAll("button")].find(isWanted))).click();
}

async function tapIn(words) {
  for (const [at, word] of words.entries()) {
    await click(`Add ${stepNames[word[0] - 1]}`);
    if (word.endsWith("-")) await click(`Hold note ${at + 1}`);
  }
}
