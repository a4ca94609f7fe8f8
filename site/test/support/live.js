// This runs in the built page, ahead of its own script, and records what the page sends to the
// loudspeaker as it plays in real time.
const audio = new AudioContext({ sampleRate: 48_000 });
const loudspeaker = new GainNode(audio);
const blocks = [];

const isRecording = audio.audioWorklet.addModule("/recorder.js").then(() => {
  const recorder = new AudioWorkletNode(audio, "recorder", { channelCount: 1, channelCountMode: "explicit" });
  recorder.port.onmessage = ({ data }) => blocks.push(data);
  loudspeaker.connect(recorder).connect(audio.destination);
  Object.defineProperty(audio, "destination", { value: loudspeaker });
});

window.AudioContext = new Proxy(AudioContext, { construct: () => audio });

// The ring still costs what it does, but isn't recorded, since it would hide where a note ends.
window.ConvolverNode = class extends ConvolverNode {
  connect(next) {
    super.connect(new GainNode(audio, { gain: 0 })).connect(next);
    return next;
  }
};

// The oscillators that are running, or waiting to. Each costs the browser work, heard or not.
const unfinished = new Set();

window.OscillatorNode = class extends OscillatorNode {
  start(when) {
    super.start(when);
    unfinished.add(this);
    this.addEventListener("ended", () => unfinished.delete(this));
  }
};

// The samples from one time to another on the audio clock, in base 64, once it has got that far.
async function heardBetween(from, to) {
  await until(() => audio.currentTime > to + 0.2);
  const [first, last] = [from, to].map((time) => Math.round(time * audio.sampleRate));
  const heard = new Float32Array(last - first);
  for (const { frame, samples } of blocks) {
    if (first <= frame && frame + samples.length <= last) heard.set(samples, frame - first);
  }

  return new Uint8Array(heard.buffer).toBase64();
}
