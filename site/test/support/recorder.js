// An audio worklet, which hands the page each block of samples that reaches it.
registerProcessor(
  "recorder",
  class extends AudioWorkletProcessor {
    // `currentFrame` stands still while the page is changing its nodes, so it's only read once.
    process([[samples]]) {
      this.frame = this.frame === undefined ? currentFrame : this.frame + 128;
      if (samples) this.port.postMessage({ frame: this.frame, samples });
      return true;
    }
  },
);
