// Turns tunes into cues, which say who sounds each pitch and when. The speaker and the lights in
// the picture both follow the same cues.
import ../tune { Note, Step, notes }

const beat = 300ms

// This is how long a call takes to cross the canyon.
const crossing = 600ms

const middle_c = 261.63
const major_scale: List<Int> = [0, 2, 4, 5, 7, 9, 11]

// The jackalope's own song has four beats to each of these chords, which are C, F, G and C.
pub const encore_tune = notes("1 5 3 5 1 6 4 6 2 7 5 2 1-")
const encore_chords = [notes("1 3 5"), notes("4 6 1"), notes("5 7 2"), notes("1 3 5")]

pub type Voice = cowhand | jackalope | tame_jackalope | guitar

// `place` is the note's position in its tune.
pub data Cue { voice: Voice, place: Int, hertz: F64, start: Duration, length: Duration }

pub fn hertz_of(step: Step) -> F64 { middle_c * 2.0.pow(F64(major_scale[step - 1]) / 12.0) }

fn length_of(tune: [Note]) -> Duration { beat * tune.sum(note => Int(note.beats)) }

pub fn solo(voice: Voice, tune: [Note], start: Duration = 0s) -> List<Cue> {
  // Each note gets one cue, which lasts as long as its beats, and begins after the beats before it.
  claim result.size == tune.size
  claim every at, cue in result {
    cue.voice == voice and cue.place == at and cue.length.ms() == 300 * tune[at].beats
  }

  claim every at, cue in result {
    cue.start == start + 300ms * tune[..at].sum(note => Int(note.beats))
  }

  List.filled_by(tune.size, place => Cue {
    voice,
    place,
    hertz: hertz_of(tune[place].step),
    start: start + length_of(tune[..place]),
    length: beat * tune[place].beats,
  })
}

// Both sing in one octave, so that the player can compare their pitches by ear.
pub fn duet(call: [Note], reply: [Note]) -> List<Cue> {
  solo(:cowhand, call) + solo(:jackalope, reply, start: length_of(call) + crossing)
}

pub fn encore() -> List<Cue> {
  var cues = solo(:jackalope, encore_tune)
  for at in 0..encore_tune.sum(note => Int(note.beats)) by 2 {
    cues.append(strum(encore_chords[at / 4], beat * at))
  }

  cues
}

fn strum(chord: [Note], start: Duration) -> List<Cue> {
  List.filled_by(chord.size, place => Cue {
    voice: :guitar,
    place,
    hertz: hertz_of(chord[place].step) / 2.0,
    start: start + 25ms * place,
    length: beat * 4,
  })
}
