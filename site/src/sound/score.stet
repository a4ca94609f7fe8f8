// Turns tunes into cues, which say who sounds each pitch and when. The speaker and the lights in
// the picture both follow the same cues.
import ../tune { Note, Step }

const beat = 300ms

// This is how long a call takes to cross the canyon.
const crossing = 600ms

const middle_c = 261.63
const major_scale: List<Int> = [0, 2, 4, 5, 7, 9, 11]

pub type Voice = cowhand | jackalope

// `place` is the note's position in its tune.
pub data Cue { voice: Voice, place: Int, hertz: F64, start: Duration, length: Duration }

pub fn hertz_of(step: Step) -> F64 { middle_c * 2.0.pow(F64(major_scale[step - 1]) / 12.0) }

fn length_of(tune: [Note]) -> Duration { beat * tune.sum(note => Int(note.beats)) }

pub fn solo(voice: Voice, tune: [Note], start: Duration = 0s) -> List<Cue> {
  List.filled_by(tune.size, place => Cue {
    voice,
    place,
    hertz: hertz_of(tune[place].step),
    start: start + length_of(tune[..place]),
    length: beat * tune[place].beats,
  })
}

// Both sing in one octave, so that the player can compare their pitches by ear.
pub fn duet(call: [Note], reply: [Note]) -> List<Cue> {
  solo(:cowhand, call) + solo(:jackalope, reply, start: length_of(call) + crossing)
}
