#!/usr/bin/env node
// Listens to the built page. It records calls and their replies in Echo Gulch, whose jackalope
// sings backward, and measures each note's pitch, start and length from the samples. It does
// the same for a step in the corral. Then it records the encore.
import assert from "node:assert/strict";
import { inChromium } from "./support/chromium.mjs";
import {
  beatMs, breathMs, expectNear, expectedNotes, findNotes, pitchOf, samplesOf, scaleHertz, strengthOf,
  strongestPitch,
} from "./support/notes.mjs";

// Between them, these have every step both short and long, repeated notes, and the widest leap.
const takes = [
  { call: "1 2 3 3 4- 5-", rate: 48_000 },
  { call: "7 1- 7- 6 5 4", rate: 44_100 },
  { call: "2- 3- 6-", rate: 48_000 },
  { call: "7 6- 4 4 2 1-", rate: 48_000, tame: true },
];

// These three run in the page. It starts muted, since notes that sounded as they were tapped in would
// pile up, and each turns the sound on just before what's to be recorded.
async function singCall(call) {
  await tapIn(call.split(" "));
  for (const button of ["Mute", "Sing it"]) await click(button);
}

async function hearStep(call) {
  await tapIn(call.split(" "));
  for (const button of ["Suspect Backtrack", "Practice it", "Mute", "Hear the hunch’s step 1"]) await click(button);
}

// The sound comes back on during the last reply, so that only the encore is heard.
async function hearEncore() {
  await winEchoGulch();
  await click("Mute");
}

// Returns the samples of the left and right channels.
async function record(settings, play, ...args) {
  const channels = await inChromium(async (open) => {
    const tab = await open("/?canyon=1", "offline.js");
    await tab.run((wanted) => startRecording(wanted), settings);
    await tab.run(() => click("Mute"));
    await tab.run(play, ...args);
    return tab.run(() => render());
  });

  return channels.map(samplesOf);
}

function expectGoodVolume(what, channels) {
  for (const channel of channels) {
    const peak = channel.reduce((most, sample) => Math.max(most, Math.abs(sample)), 0);
    assert(0.1 < peak && peak < 1, `${what}: a peak of ${peak} is too faint, or clips`);
  }
}

const mix = ([left, right]) => left.map((sample, at) => sample + right[at]);

for (const { call, rate, tame = false } of takes) {
  const ms = (sampleCount) => (sampleCount * 1000) / rate;
  const reply = call.split(" ").toReversed().join(" ");

  // The tame jackalope sings its step alone, with no call before it.
  const expected = tame ? expectedNotes(reply) : expectedNotes(call, reply);
  const play = tame ? hearStep : singCall;

  // Where a note ends can only be measured without the canyon's ring.
  const dry = mix(await record({ rate, hasRing: false }, play, call));
  const channels = await record({ rate, hasRing: true }, play, call);
  const ringing = mix(channels);
  const notes = findNotes(dry, rate);
  assert.equal(notes.length, expected.length, `${call}: the number of separate notes`);

  for (const [at, { from, to }] of notes.entries()) {
    const [name, note] = [`${call}: note ${at + 1}`, expected[at]];
    expectNear(`${name}'s start`, ms(from - notes[0].from), note.start, 5);
    expectNear(`${name}'s length`, ms(to - from), note.length - breathMs, 5);

    // A yodel takes 80 ms to settle, and then has to be within a tenth of a semitone.
    const settled = from + rate * 0.08;
    const cents = 1200 * Math.log2(pitchOf(dry.subarray(settled, to), rate) / note.hertz);
    expectNear(`${name}'s error in cents`, cents, 0, 10);

    // The wild jackalope and the cowhand buzz, and a whistle has nothing at twice its pitch.
    const [first, second] = [1, 2].map((n) => strengthOf(n * note.hertz, dry.subarray(settled, to), rate));
    assert.equal(second / first < 0.02, tame, `${name}'s overtone is ${second / first} of its pitch`);

    const strongest = strongestPitch(ringing.subarray(settled, to), rate);
    assert.equal(strongest, note.hertz, `${name} is drowned by the ring of another`);
  }

  expectGoodVolume(call, channels);
}

// The guitar rings on between the encore's notes, so each is looked for on its own beat.
const rate = 48_000;
const channels = await record({ rate, hasRing: true }, hearEncore);
const encore = mix(channels);
const origin = findNotes(encore, rate)[0].from;
for (const [beat, step] of [1, 5, 3, 5, 1, 6, 4, 6, 2, 7, 5, 2, 1, 1].entries()) {
  const [from, to] = [80, beatMs].map((ms) => origin + ((beat * beatMs + ms) * rate) / 1000);
  const strongest = strongestPitch(encore.subarray(from, to), rate);
  assert.equal(strongest, scaleHertz[step - 1], `the pitch on beat ${beat + 1} of the encore`);
}

expectGoodVolume("the encore", channels);
