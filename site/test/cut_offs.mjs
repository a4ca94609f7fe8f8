#!/usr/bin/env node
// Listens in real time to tunes that are cut off, and to what's sung after them.
import assert from "node:assert/strict";
import { setTimeout as sleep } from "node:timers/promises";
import { inChromium } from "./support/chromium.mjs";
import { expectNear, expectedNotes, findNotes, samplesOf, strongestPitch } from "./support/notes.mjs";

const rate = 48_000;
const ms = (sampleCount) => (sampleCount * 1000) / rate;

// In this canyon, the reply has 22 long notes, and ends 17.4 s after the call begins.
async function singTheLongTune(open) {
  const tab = await open("/?canyon=260", "live.js");
  await tab.run(async () => {
    await isRecording;
    await tapIn(["1-", "7-", "1-", "7-", "1-", "7-"]);
    await click("Sing it");
  });

  return tab;
}

async function repeat(count, perSecond, step) {
  const start = performance.now();
  for (let at = 0; at < count; at++) {
    await step(at);
    await sleep(Math.max(0, start + ((at + 1) * 1000) / perSecond - performance.now()));
  }
}

async function holdR(tab) {
  const press = (type, autoRepeat) => tab.send("Input.dispatchKeyEvent", { type, key: "r", autoRepeat });
  await repeat(60, 30, (at) => press("keyDown", at > 0));
  await press("keyUp", false);
}

const clickAgainAndAgain = (tab) => repeat(30, 5, () => tab.run(() => click("Hear call 1 again")));

// Gives the times, in ms on the audio clock since Sing it was pressed, at which each note lit up.
async function singAndWatch() {
  await tapIn(["1", "3", "5-"]);
  await click("Sing it");
  const start = audio.currentTime;
  const lights = [];
  for (const note of await until(() => document.querySelectorAll(".song .note"))) {
    await until(() => note.matches(".lit"));
    lights.push((audio.currentTime - start) * 1000);
  }

  return { start, lights };
}

for (const replay of [holdR, clickAgainAndAgain]) {
  await inChromium(async (open) => {
    const tab = await singTheLongTune(open);
    await replay(tab);
    const isAtItsStart = () => document.querySelectorAll(".song.jackalope .unsung").length === 22;
    assert(await tab.run(isAtItsStart), `${replay.name} starts the call again`);

    // The drawing goes by the real time, so a slow audio clock falls behind it.
    const expected = expectedNotes("1 3 5-", "1- 3- 5- 5-");
    const { start, lights } = await tab.run(singAndWatch);
    for (const [at, note] of expected.entries()) {
      expectNear(`after ${replay.name}, the sound's time as note ${at + 1} lights`, lights[at], note.start, 200);
    }

    const heard = samplesOf(await tab.run((from) => heardBetween(from, from + 5), start));
    const notes = findNotes(heard, rate);
    assert.equal(notes.length, expected.length, `after ${replay.name}, the number of notes`);

    // The first note begins as the last tune fades, so they're timed by their ends.
    const delay = ms(notes[0].to) - expected[0].length;
    expectNear(`after ${replay.name}, the wait for the call`, delay, 0, 100);
    for (const [at, { from, to }] of notes.entries()) {
      const [name, note] = [`after ${replay.name}, note ${at + 1}`, expected[at]];
      expectNear(`${name}'s end`, ms(to) - delay, note.start + note.length, 5);
      assert.equal(strongestPitch(heard.subarray(from, to), rate), note.hertz, `${name}'s pitch`);
    }
  });
}
