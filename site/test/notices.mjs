#!/usr/bin/env node
// Measures the contrast of the buttons on the page's notices, which a page test can't read.
import assert from "node:assert/strict";
import { inChromium } from "./support/chromium.mjs";

// Moves the pointer on to the button, or else away from it, and returns where it is.
async function point(tab, selector, isOnIt) {
  const middle = await tab.run(async (wanted) => {
    const button = await until(() => document.querySelector(wanted));
    await until(() => button.parentElement.getAnimations().length === 0);
    const { x, y, width, height } = button.getBoundingClientRect();
    return { x: x + width / 2, y: y + height / 2 };
  }, selector);

  const place = isOnIt ? middle : { x: 1, y: 1 };
  await tab.send("Input.dispatchMouseEvent", { type: "mouseMoved", ...place });
  assert.equal(await tab.run((wanted) => document.querySelector(wanted).matches(":hover"), selector), isOnIt);
  return place;
}

async function expectLegible(what, tab, selector) {
  for (const scheme of ["light", "dark"]) {
    await tab.send("Emulation.setEmulatedMedia", { features: [{ name: "prefers-color-scheme", value: scheme }] });
    for (const isPointedAt of [false, true]) {
      await point(tab, selector, isPointedAt);
      const contrast = await tab.run((wanted) => contrastOf(document.querySelector(wanted)), selector);
      const where = `in ${scheme} mode${isPointedAt ? ", under the pointer" : ""}`;
      assert(contrast >= 4.5, `the button on ${what} has a contrast of ${contrast.toFixed(2)} ${where}`);
    }
  }
}

async function expectToClose(tab, selector) {
  const place = await point(tab, selector, true);
  for (const type of ["mousePressed", "mouseReleased"]) {
    await tab.send("Input.dispatchMouseEvent", { type, button: "left", clickCount: 1, ...place });
  }

  await tab.run((wanted) => until(() => !document.querySelector(wanted)), selector);
}

function fillStorage() {
  for (let size = 2 ** 22, key = 0; size >= 1; key++) {
    try {
      localStorage.setItem(key, "x".repeat(size));
    } catch {
      size /= 2;
    }
  }
}

await inChromium(async (open) => {
  const tab = await open("/?canyon=8", "contrast.js");
  await tab.run(fillStorage);
  await tab.run(() => tapIn(["1", "2"]).then(() => click("Sing it")));
  await expectLegible("a failed save's warning", tab, "#notices button");
  assert.match(await tab.run(() => document.querySelector("#notices").textContent), /be saved.*Dismiss/);
  await expectToClose(tab, "#notices button");
});

// Stet draws two sorts of notice, its own and the toasts, and either may come while a dialog is open.
// A toast's colors go by its kind, so one toast is made to take each kind in turn.
for (const isOverDialog of [false, true]) {
  await inChromium(async (open) => {
    const first = await open("/");
    await first.run(() => localStorage.setItem("jackalope.travels", "damaged"));
    const tab = await open("/", "contrast.js");
    if (isOverDialog) await tab.run(() => click("Corral"));
    await tab.run(() => until(() => document.querySelector(".toast")).then(() => {}));
    for (const kind of ["info", "success", "warning", "error"]) {
      await tab.run((to) => (document.querySelector(".toast").dataset.kind = to), kind);
      await expectLegible(`a toast of the kind ${kind}`, tab, ".toast button");
    }

    await expectToClose(tab, ".toast button");
    await tab.run(fillStorage);
    await tab.run(() => click("Mute"));
    await expectLegible("a notice", tab, "#notices button");
  });
}
