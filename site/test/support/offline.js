// This runs in the built page, ahead of its own script. It sings or practices the call that the
// address names, or else wins the encore. Then it renders what the page sends to the loudspeaker.
const query = new URLSearchParams(location.search);
const sampleRate = Number(query.get("rate"));
let audio;

window.AudioContext = class extends OfflineAudioContext {
  constructor() {
    super({ numberOfChannels: 2, length: 7 * sampleRate, sampleRate });
    audio = this;
  }

  async resume() {}
};

// A convolver with no buffer is silent, which takes the ring out of the canyon.
if (query.get("ring") === "false") {
  window.ConvolverNode = class extends ConvolverNode {
    constructor(context) {
      super(context);
    }
  };
}

async function sing(call) {
  await tapIn(call.split(" "));
  await click("Mute");
  await click("Sing it");
}

async function practice(call) {
  await tapIn(call.split(" "));
  for (const button of ["Suspect Backtrack", "Practice it", "Mute", "Hear the hunch’s step 1"]) await click(button);
}

// The sound comes back on during the last reply, so that only the encore is heard.
async function win() {
  await click("Try do, mi, sol");
  for (const button of ["Coax it out", "Next call", "Next call"]) {
    await click(button);
    const chart = await until(() => document.querySelector(".question .chart"));
    const spoken = chart.ariaLabel.matchAll(/[:,] (long )?(\w+)/g);
    const words = [...spoken].map(([, long, name]) => `${stepNames.indexOf(name) + 1}${long ? "-" : ""}`);
    await tapIn(words.toReversed());
    await click("Predict");
  }

  await click("Mute");
}

// Returns the samples of the left and right channels, in base 64.
async function singAndRender() {
  // The offline clock stands still, so notes that sounded as they were tapped in would pile up.
  await click("Mute");
  if (query.has("call")) await (query.get("tame") === "true" ? practice : sing)(query.get("call"));
  else await win();
  const sound = await (await until(() => audio)).startRendering();
  return [0, 1].map((channel) => new Uint8Array(sound.getChannelData(channel).buffer).toBase64());
}
