// This runs in the built page, and has a player's moves for the scripts to make there.
const stepNames = ["do", "re", "mi", "fa", "sol", "la", "ti"];

async function until(find) {
  for (;;) {
    await new Promise((resolve) => setTimeout(resolve, 20));
    const found = find();
    if (found) return found;
  }
}

async function click(label) {
  const isWanted = (button) => (button.ariaLabel ?? button.textContent) === label && !button.disabled;
  (await until(() => [...document.querySelectorAll("button")].find(isWanted))).click();
}

async function tapIn(words) {
  for (const [at, word] of words.entries()) {
    await click(`Add ${stepNames[word[0] - 1]}`);
    if (word.endsWith("-")) await click(`Hold note ${at + 1}`);
  }
}

// Wins in Echo Gulch, whose jackalope sings backward.
async function winEchoGulch() {
  await click("Try do, mi, sol");
  for (const button of ["Coax it out", "Next call", "Next call"]) {
    await click(button);
    const chart = await until(() => document.querySelector(".question .chart"));
    const spoken = chart.ariaLabel.matchAll(/[:,] (long )?(\w+)/g);
    const words = [...spoken].map(([, long, name]) => `${stepNames.indexOf(name) + 1}${long ? "-" : ""}`);
    await tapIn(words.toReversed());
    await click("Predict");
  }
}
