// The page's way out to the loudspeaker. It's a port so that a test can read what was played.
import browser
import random
import ./score { Cue }
import ./voices { ScheduledNote }

const ring_seconds = 2.2

pub port Speaker {
  play(cues: [Cue])
  hush()
}

pub data WebAudio {}

pub WebAudio is Speaker {
  fn play(self, cues: [Cue]) { start_playing(cues) }
  fn hush(self) { cut_off() }
}

// A browser allows sound only after a click or a key press, so this is made for the first note.
var walls: AudioNode? = none

var scheduled: List<ScheduledNote> = []

fn start_playing(cues: [Cue]) {
  if @walls is none and window.supports("AudioContext") { @walls = canyon_walls(AudioContext()) }
  output = @walls else return
  if output.context.as<AudioContext>() is some(context) { wake(context) }
  @scheduled.retain(note => not note.is_over())
  @scheduled.append(voices.sound(cues, output.context.current_time + 0.02, output))
}

// A phone suspends the page's sound during a call, or when its screen is locked. If the browser
// won't resume it now, the next note tries again.
action wake(context: AudioContext) {
  restart if running

  if context.state != :running {
    await context.resume() catch _ {}
  }
}

fn cut_off() {
  for note in @scheduled { note.cut_off() }
  @scheduled = []
}

// The canyon rings, but has no distinct echo, which would sound like a trick that doubles notes.
fn canyon_walls(context: AudioContext) -> AudioNode {
  input = GainNode(context, gain: 1.3)
  limiter = DynamicsCompressorNode(context, threshold: -8)
  ring = ConvolverNode(context, buffer: fading_noise(context.sample_rate))
  input.connect(limiter).connect(context.destination)
  input.connect(ring).connect(GainNode(context, gain: 0.45)).connect(limiter)
  input
}

fn fading_noise(sample_rate: F64) -> AudioBuffer {
  length = (sample_rate * ring_seconds).to_int() else panic("a sample rate is finite")
  buffer = AudioBuffer(length: length, number_of_channels: 2, sample_rate: sample_rate)
  var rng = random.new(1)
  for channel in 0..2 {
    samples = List.filled_by(length, at => {
      F32((rng.float() * 2.0 - 1.0) * (1.0 - F64(at) / F64(length)).pow(3.0))
    })

    buffer.copy_to_channel(samples, channel)
  }

  buffer
}
