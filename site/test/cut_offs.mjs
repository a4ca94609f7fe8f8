#!/usr/bin/env node
// Listens in real time to tunes that are cut off, and to what's sung after them.
import assert from "node:assert/strict";
import { setTimeout as sleep } from "node:timers/promises";
import { inChromium } from "./support/chromium.mjs";
import { breathMs, expectNear, expectedNotes, findNotes, samplesOf, strongestPitch } from "./support/notes.mjs";

const rate = 48_000;
const ms = (sampleCount) => (sampleCount * 1000) / rate;

// In this canyon, the reply has 22 long notes, and ends 17.4 s after the call begins.
async function singTheLongTune(open) {
  const tab = await open("/?canyon=260", "live.js");
  await tab.run(async () => {
    await isRecording;
    await tapIn(["1-", "7-", "1-", "7-", "1-", "7-"]);
    await click("Sing it");
  });

  return tab;
}

async function repeat(count, perSecond, step) {
  const start = performance.now();
  for (let at = 0; at < count; at++) {
    await step(at);
    await sleep(Math.max(0, start + ((at + 1) * 1000) / perSecond - performance.now()));
  }
}

async function holdR(tab, repeats = 60) {
  const press = (type, autoRepeat) => tab.send("Input.dispatchKeyEvent", { type, key: "r", autoRepeat });
  await repeat(repeats, 30, (at) => press("keyDown", at > 0));
  await press("keyUp", false);
}

const clickAgainAndAgain = (tab) => repeat(30, 5, () => tab.run(() => click("Hear call 1 again")));

// Gives the times on the audio clock at which Sing it was pressed, at which the page had dealt with
// that, and at which each note was drawn.
async function singAndWatch() {
  await tapIn(["1", "3", "5-"]);
  const button = await until(() => document.querySelector(".turn .primary:enabled"));
  const pressed = audio.currentTime;
  button.click();
  const dealtWith = await until(() => audio.currentTime);
  const drawn = [];
  for (const note of document.querySelectorAll(".song .note")) {
    drawn.push(await until(() => !note.matches(".unsung") && audio.currentTime));
  }

  return { pressed, dealtWith, drawn };
}

for (const replay of [holdR, clickAgainAndAgain]) {
  await inChromium(async (open) => {
    const tab = await singTheLongTune(open);
    await replay(tab);
    const isAtItsStart = () => document.querySelectorAll(".song.cowhand .unsung").length >= 4;
    assert(await tab.run(isAtItsStart), `${replay.name} starts the call again`);

    const expected = expectedNotes("1 3 5-", "1- 3- 5- 5-");
    const { pressed, dealtWith, drawn } = await tab.run(singAndWatch);

    // The last note is drawn after 3.6 s of real time, which a slow audio clock falls short of.
    const played = drawn.at(-1) - pressed;
    assert(played > 3.4, `after ${replay.name}, ${played} s of sound has played by the last note`);
    const heard = samplesOf(await tab.run((from, to) => heardBetween(from, to), pressed, dealtWith + 5));

    // The first note begins as the last tune fades, so the notes are timed by their ends.
    const found = findNotes(heard, rate);
    const start = ms(found.at(-1).to) - (4200 - breathMs);
    const notes = found.filter(({ to }) => ms(to) > start);
    assert(0 < start && start < (dealtWith - pressed) * 1000 + 30, `after ${replay.name}, the call waits ${start} ms`);
    assert.equal(notes.length, expected.length, `after ${replay.name}, the number of notes`);
    for (const [at, { to }] of notes.entries()) {
      const [name, note] = [`after ${replay.name}, note ${at + 1}`, expected[at]];
      expectNear(`${name}'s end`, ms(to) - start, note.start + note.length - breathMs, 5);
      assert.equal(strongestPitch(heard.subarray(to - rate * 0.2, to), rate), note.hertz, `${name}'s pitch`);
    }

    // A busy machine may draw any one note late, but never early, so this goes by the earliest.
    const leads = expected.map((note, at) => (drawn[at] - pressed) * 1000 - start - note.start);
    expectNear(`after ${replay.name}, the sound's lead on the drawing`, Math.min(...leads), 0, 200);
  });
}

// The buttons for each way to cut a tune off, and how many seconds any tune that it starts lasts.
const cutOffs = [
  { buttons: ["Mute"], seconds: 0 },
  { buttons: ["Add do", "Sing it"], seconds: 1.5 },
  { buttons: ["Hear Heavy Load"], seconds: 2.4 },
  { buttons: ["Suspect Uphill", "Practice call 1", "Hear the hunch’s step 1", "Close"], seconds: 0 },
  { buttons: ["Coax it out", "Back off"], seconds: 0 },
  { buttons: ["Take it back"], seconds: 0 },
  { buttons: ["Canyons", "Today’s canyon"], seconds: 0 },
  { buttons: ["Canyons", "Start Sourdough Canyon over", "Start over"], seconds: 0 },
];

// Whatever cuts a tune off, the rest of it isn't heard, and the browser is left no work to do on it.
for (const { buttons, seconds } of cutOffs) {
  await inChromium(async (open) => {
    const tab = await singTheLongTune(open);
    await holdR(tab, 3);
    assert(await tab.run(() => unfinished.size > 0));
    for (const button of buttons) await tab.run((label) => click(label), button);

    // A note that's sounding fades within 0.2 s, and may then run on unheard to its end.
    const quiet = (await tab.run(() => audio.currentTime)) + seconds + 0.2;
    const silence = await tab.run((from) => heardBetween(from, from + 1), quiet);
    assert.deepEqual(findNotes(samplesOf(silence), rate), [], `what's heard after ${buttons.at(-1)}`);
    assert.equal(await tab.run(() => unfinished.size), 0, `the oscillators left after ${buttons.at(-1)}`);
  });
}
