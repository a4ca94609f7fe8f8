// Finds the notes in a recording, and says where they should be.
import assert from "node:assert/strict";

// These are written out again, and not taken from the page, so that a slip there shows up here.
export const scaleHertz = [261.63, 293.66, 329.63, 349.23, 392.0, 440.0, 493.88];
export const beatMs = 300;
const crossingMs = 600;

// A singer takes a breath at the end of each note.
export const breathMs = 15;

export const samplesOf = (base64) => new Float32Array(Uint8Array.from(Buffer.from(base64, "base64")).buffer);

// The notes of these tunes, each written as in "1 3 5-", with a crossing between one and the next.
export function expectedNotes(...tunes) {
  let start = 0;
  return tunes.flatMap((tune, at) => {
    if (at > 0) start += crossingMs;
    return tune.split(" ").map((word) => {
      const length = word.endsWith("-") ? 2 * beatMs : beatMs;
      start += length;
      return { hertz: scaleHertz[word[0] - 1], start: start - length, length };
    });
  });
}

// The stretches of sound that have at least 5 ms of silence between them, as positions of samples.
export function findNotes(samples, rate) {
  const notes = [];
  samples.forEach((sample, at) => {
    if (Math.abs(sample) < 0.003) return;
    if (notes.length > 0 && at - notes.at(-1).to < rate * 0.005) notes.at(-1).to = at;
    else notes.push({ from: at, to: at });
  });

  return notes;
}

// A note's pitch comes from the shortest delay after which its wave repeats.
export function pitchOf(wave, rate) {
  const likeness = (delay) => wave.reduce((sum, x, at) => sum + x * (wave[at + delay] ?? 0), 0);
  const scores = Array.from({ length: Math.floor(rate / 100) }, (_, delay) => likeness(delay));
  const delay = scores.findIndex(
    (score, at) => score > 0.85 * scores[0] && score > scores[at - 1] && score >= scores[at + 1],
  );

  const [before, peak, after] = scores.slice(delay - 1, delay + 2);
  return rate / (delay + (before - after) / (2 * (before - 2 * peak + after)));
}

export function strengthOf(hertz, wave, rate) {
  const part = (f) => wave.reduce((sum, x, at) => sum + x * f((2 * Math.PI * hertz * at) / rate), 0);
  return Math.hypot(part(Math.cos), part(Math.sin));
}

export function expectNear(what, measured, expected, tolerance) {
  assert(Math.abs(measured - expected) <= tolerance, `${what} is ${measured}, and not ${expected}`);
}

export function strongestPitch(wave, rate) {
  const strengths = scaleHertz.map((hertz) => strengthOf(hertz, wave, rate));
  return scaleHertz[strengths.indexOf(Math.max(...strengths))];
}
