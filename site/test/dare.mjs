#!/usr/bin/env node
// Dares a friend in a browser that refuses to write to the clipboard, which a page test can't set up.
import assert from "node:assert/strict";
import { setTimeout as sleep } from "node:timers/promises";
import { inChromium } from "./support/chromium.mjs";

function refuseToCopy() {
  navigator.clipboard.writeText = () => Promise.reject(new DOMException("refused", "NotAllowedError"));
}

// A toast's words come on the line before its button.
const toasts = () => [...document.querySelectorAll(".toast")].map((toast) => toast.innerText.split("\n")[0]);

await inChromium(async (open) => {
  const tab = await open("/");
  await tab.run(refuseToCopy);
  await tab.run(() => winEchoGulch());
  await tab.run(() => click("Dare a friend"));
  await tab.run(() => until(() => document.querySelector(".toast")).then(() => {}));

  const expected = [`Send them this link: ${await tab.run(() => location.origin)}/?canyon=1`];
  assert.deepEqual(await tab.run(toasts), expected);
  await sleep(10_000);
  assert.deepEqual(await tab.run(toasts), expected, "the link stays, for the player to copy");
});
