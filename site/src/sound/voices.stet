// The singers, made of oscillators and filters. A voice is a buzz that's shaped into a vowel by two
// resonances, which are called formants.
import browser
import ./score { Cue, hertz_of }

table Vowel | first_formant: F64 | second_formant: F64 {
  ah        | 720.0              | 1150.0
  oh        | 500.0              | 860.0
  ay        | 560.0              | 1950.0
  ee        | 420.0              | 2600.0
  oo        | 430.0              | 900.0
}

// A note that the browser has been told to sound, between these times on the audio clock.
pub type ScheduledNote { start: F64, end: F64, sources: List<OscillatorNode>, fader: GainNode }

// `origin` is the time on the audio clock from which the cues count.
pub fn sound(cues: [Cue], origin: F64, output: AudioNode) -> List<ScheduledNote> {
  List.filled_by(cues.size, at => {
    cue = cues[at]
    start = origin + seconds(cue.start)
    fader = GainNode(output.context)
    fader.connect(output)
    sources = match cue.voice {
      :cowhand => croon(cue, start, fader)
      :tame_jackalope => whistle(cue, start, fader)
      :guitar => pluck(cue, start, fader)
      :jackalope => {
        last_hertz = if cue.place > 0 { cues[at - 1].hertz } else { cue.hertz * 0.8 }
        yodel(cue, last_hertz, start, fader)
      }
    }

    end = start + seconds(cue.length)
    for source in sources {
      source.start(start)
      source.stop(end)
    }

    ScheduledNote { start, end, sources, fader }
  })
}

pub fn ScheduledNote.is_over(self) -> Bool { @end < @fader.context.current_time }

// A note that has begun is faded, so that it doesn't click. One that hasn't is dropped altogether,
// since the browser works as hard on a note that's only turned down.
pub fn ScheduledNote.cut_off(self) {
  now = @fader.context.current_time
  if @start < now {
    @fader.gain.set_target_at_time(0, now, 0.015)
  } else {
    @fader.disconnect()
    for source in @sources { source.stop() }
  }
}

fn seconds(time: Duration) -> F64 { F64(time.ms()) / 1000.0 }

// Each singer returns its oscillators, for `sound` to start and stop.
fn croon(cue: Cue, start: F64, output: AudioNode) -> List<OscillatorNode> {
  end = start + seconds(cue.length)
  throat = OscillatorNode(output.context, type: :sawtooth, frequency: cue.hertz)
  wobble = add_vibrato(throat, 10.0, start)
  shape(throat, :ah, 0.3, breath(start, end, panned(-0.45, output)))
  [throat, wobble]
}

// The tame jackalope whistles, close by and dead on the note, so nobody takes it for the wild one.
fn whistle(cue: Cue, start: F64, output: AudioNode) -> List<OscillatorNode> {
  end = start + seconds(cue.length)
  lips = OscillatorNode(output.context, type: :triangle, frequency: cue.hertz)
  lips.connect(GainNode(output.context, gain: 0.8)).connect(breath(start, end, output))
  [lips]
}

// A string starts bright, and dulls as it fades.
fn pluck(cue: Cue, start: F64, output: AudioNode) -> List<OscillatorNode> {
  end = start + seconds(cue.length)
  string = OscillatorNode(output.context, type: :sawtooth, frequency: cue.hertz)
  tone = BiquadFilterNode(output.context, type: :lowpass)
  tone.frequency.set_value_at_time(3000, start)
  tone.frequency.exponential_ramp_to_value_at_time(400, start + 0.4)
  volume = GainNode(output.context, gain: 0)
  volume.gain.set_value_at_time(0.16, start)
  volume.gain.exponential_ramp_to_value_at_time(0.001, end)
  string.connect(tone).connect(volume).connect(panned(-0.45, output))
  [string]
}

// A yodel flips between a brassy chest voice and a pure head voice, and cracks on the way.
fn yodel(cue: Cue, last_hertz: F64, start: F64, output: AudioNode) -> List<OscillatorNode> {
  end = start + seconds(cue.length)
  throat = OscillatorNode(output.context, type: :sawtooth)
  overshoot = if cue.hertz > last_hertz { 1.04 } else { 0.97 }
  throat.frequency.set_value_at_time(last_hertz, start)
  throat.frequency.exponential_ramp_to_value_at_time(cue.hertz * overshoot, start + 0.045)
  throat.frequency.exponential_ramp_to_value_at_time(cue.hertz, start + 0.08)
  wobble = add_vibrato(throat, 38.0, start)

  is_head_voice = cue.hertz >= hertz_of(5)
  brightness = if is_head_voice { 0.45 } else { 1.1 }
  vowel = syllable(is_head_voice, cue.place % 2 == 0)
  shape(throat, vowel, brightness, breath(start, end, panned(0.45, output)))
  [throat, wobble]
}

// These make "yo-lay-ee-hoo".
table syllable(is_head_voice: Bool, is_first_of_pair: Bool) -> Vowel {
  false | true  => :oh
  false | false => :ay
  true  | true  => :ee
  true  | false => :oo
}

fn shape(throat: OscillatorNode, vowel: Vowel, brightness: F64, output: AudioNode) {
  context = output.context

  // This keeps the note's own pitch strong, whichever vowel it's sung on.
  body = BiquadFilterNode(context, type: :lowpass, frequency: 520)
  throat.connect(body).connect(GainNode(context, gain: 0.7)).connect(output)
  for formant in [vowel.first_formant, vowel.second_formant] {
    resonance = BiquadFilterNode(context, type: :bandpass, frequency: formant, q: 5)
    throat.connect(resonance).connect(GainNode(context, gain: brightness)).connect(output)
  }
}

// The wobble grows as a note is held, up to this many hundredths of a semitone.
fn add_vibrato(throat: OscillatorNode, cents: F64, start: F64) -> OscillatorNode {
  wobble = OscillatorNode(throat.context, frequency: 6)
  depth = GainNode(throat.context, gain: 0)
  depth.gain.set_value_at_time(0, start + 0.1)
  depth.gain.linear_ramp_to_value_at_time(cents, start + 0.45)
  wobble.connect(depth).connect(throat.detune)
  wobble
}

// Each note dies away before the next, so that two short ones can't be taken for a long one.
fn breath(start: F64, end: F64, output: AudioNode) -> AudioNode {
  volume = GainNode(output.context, gain: 0)
  volume.gain.set_value_at_time(0, start)
  volume.gain.linear_ramp_to_value_at_time(0.4, start + 0.025)
  volume.gain.linear_ramp_to_value_at_time(0.3, end - 0.07)
  volume.gain.linear_ramp_to_value_at_time(0, end - 0.015)
  volume.connect(output)
  volume
}

fn panned(pan: F64, output: AudioNode) -> AudioNode {
  panner = StereoPannerNode(output.context, pan: pan)
  panner.connect(output)
  panner
}
