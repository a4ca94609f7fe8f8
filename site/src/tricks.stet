// The twelve tricks that a jackalope may know, and what each does to a tune.
import json { Json }
import ./tune { Note, Tune, scale_size }

const smallest_leap = 3

pub type Trick =
  | backtrack
  | straggler
  | do_si_do
  | waterhole
  | uphill
  | heavy_load
  | horse_trade
  | howl
  | gallop
  | hiccup
  | stepping_stone
  | tight_lip

pub Trick is Json

pub fn Trick.apply(self, tune: [Note]) -> Tune {
  // No trick leaves the player listening to silence, or more than doubles a tune.
  claim result.is_empty() == tune.is_empty()
  claim result.size <= 2 * tune.size

  match self {
    :backtrack => tune.reversed()
    :straggler => first_to_last(tune)
    :do_si_do => swap_pairs(tune)
    :waterhole => tune.map(note => Note { ..note, step: scale_size + 1 - note.step })
    :uphill => tune.map(note => note.raised())
    :heavy_load => tune.map(note => if note.is_long() { note.lowered() } else { note })
    :horse_trade => tune.map(note => note.with_other_length())
    :howl => hold_highest(tune)
    :gallop => split_long_notes(tune)
    :hiccup => double_after_leaps(tune)
    :stepping_stone => fill_skips(tune)
    :tight_lip => drop_repeats(tune)
  }
}

fn first_to_last(tune: [Note]) -> Tune {
  first = tune.first() else return []
  var sung = tune[1..].list()
  sung.push(first)
  sung
}

fn swap_pairs(tune: [Note]) -> Tune {
  var sung = tune.list()
  for pair in 0..tune.size / 2 { sung.swap(2 * pair, 2 * pair + 1) }
  sung
}

fn hold_highest(tune: [Note]) -> Tune {
  highest = tune.map(note => note.step).max() else return []
  tune.map(note => if note.step == highest { Note { ..note, beats: 2 } } else { note })
}

fn split_long_notes(tune: [Note]) -> Tune {
  var sung = List<Note>()
  for note in tune {
    sung.push(Note { step: note.step })
    if note.is_long() { sung.push(Note { step: note.step }) }
  }

  sung
}

fn steps_between(a: Note, b: Note) -> Int { (a.step - b.step).abs() }

fn double_after_leaps(tune: [Note]) -> Tune {
  var sung = List<Note>()
  for at, note in tune {
    sung.push(note)
    if at > 0 and steps_between(tune[at - 1], note) >= smallest_leap { sung.push(note) }
  }

  sung
}

fn fill_skips(tune: [Note]) -> Tune {
  var sung = List<Note>()
  for at, note in tune {
    if at > 0 and steps_between(tune[at - 1], note) == 2 {
      sung.push(Note { step: (tune[at - 1].step + note.step) / 2 })
    }

    sung.push(note)
  }

  sung
}

fn drop_repeats(tune: [Note]) -> Tune {
  var sung = List<Note>()
  for at, note in tune {
    if at == 0 or tune[at - 1].step != note.step { sung.push(note) }
  }

  sung
}
