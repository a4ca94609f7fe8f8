// This runs in the built page, ahead of its own script, and renders what the page sends to the
// loudspeaker. Its clock stands still until then, so all that's played begins at the same instant.
let settings, audio;

// This has to come before the first note, which is when the page sets up its sound.
function startRecording({ rate, hasRing }) {
  settings = { rate, hasRing };
}

window.AudioContext = class extends OfflineAudioContext {
  constructor() {
    super({ numberOfChannels: 2, length: 7 * settings.rate, sampleRate: settings.rate });
    audio = this;
  }

  async resume() {}
};

// A convolver with no buffer is silent, which takes the ring out of the canyon.
window.ConvolverNode = class extends ConvolverNode {
  constructor(context, options) {
    super(context, settings.hasRing ? options : {});
  }
};

// Waits for the page to play something. Returns the samples of the left and right channels, in base 64.
async function render() {
  const sound = await (await until(() => audio)).startRendering();
  return [0, 1].map((channel) => new Uint8Array(sound.getChannelData(channel).buffer).toBase64());
}
