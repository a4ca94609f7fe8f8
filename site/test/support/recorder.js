// An audio worklet, which hands the page each block of samples that reaches it.
registerProcessor(
  "recorder",
  class extends AudioWorkletProcessor {
    process([[samples]]) {
      if (samples) this.port.postMessage({ frame: currentFrame, samples });
      return true;
    }
  },
);
