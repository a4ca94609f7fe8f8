// Notes and tunes. The types allow only whole scale steps and whole beats, so no trick can sing
// anything else.
import json { Json }

pub const scale_size = 7
pub const longest_call = 6

const step_names: List<Text> = ["do", "re", "mi", "fa", "sol", "la", "ti"]

pub type Step = Int where 1 <= it <= scale_size
pub type Beats = Int where 1 <= it <= 2
pub data Note is Json { step: Step, beats: Beats = 1 }
pub type Tune = List<Note>

pub fn step_name(step: Step) -> Text { step_names[step - 1] }

pub fn Note.is_long(self) -> Bool { @beats == 2 }

pub fn Note.with_other_length(self) -> Note { Note { ..self, beats: 3 - @beats } }

// The scale goes round, so that do is one step above ti.
pub fn Note.raised(self) -> Note {
  Note { ..self, step: if @step == scale_size { 1 } else { @step + 1 } }
}

pub fn Note.lowered(self) -> Note {
  Note { ..self, step: if @step == 1 { scale_size } else { @step - 1 } }
}

// Reads a tune that's written in the source. In "1 3 5-", the dash makes the last note long.
pub fn notes(written: Str) -> Tune {
  written.words().list().map(word => {
    step = word.first_bytes(1).to_int() else panic("a note begins with its step")
    Note { step, beats: if word.ends_with("-") { 2 } else { 1 } }
  })
}

// A tune in words, for someone who can't see it drawn.
pub fn spoken(tune: [Note]) -> Text {
  tune.map(note => "{if note.is_long() { "long " } else { "" }}{step_name(note.step)}").join(", ")
}
