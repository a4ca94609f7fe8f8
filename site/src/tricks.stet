// The twelve tricks that a jackalope may know, and what each does to a tune.
import json { Json }
import ./tune { Note, Tune, scale_size }

const smallest_leap = 3

pub type Trick =
  | backtrack
  | straggler
  | do_si_do
  | waterhole
  | uphill
  | heavy_load
  | horse_trade
  | howl
  | gallop
  | hiccup
  | stepping_stone
  | tight_lip

pub Trick is Json

// What the field guide says that each trick makes of `tune`. It shares no code with the tricks, and
// writes its numbers out, so that a slip in one of them isn't made here too.
pub spec fn by_the_guide(trick: Trick, tune: [Note]) -> [Note] {
  opaque

  places = range_list(0, tune.size)
  match trick {
    :backtrack => places.map(at => tune[tune.size - 1 - at])
    :straggler => if tune.is_empty() { tune } else { tune[1..] + tune[..1] }
    :do_si_do =>
      places.map(at => tune[if at % 2 == 1 { at - 1 } else { min(at + 1, tune.size - 1) }])
    :waterhole => tune.map(note => Note { ..note, step: 8 - note.step })
    :uphill => tune.map(note => Note { ..note, step: note.step % 7 + 1 })
    :heavy_load => tune.map(note => if note.beats == 2 {
      Note { ..note, step: (note.step + 5) % 7 + 1 }
    } else {
      note
    })
    :horse_trade => tune.map(note => Note { ..note, beats: if note.beats == 1 { 2 } else { 1 } })
    :howl => tune.map(note => if any other in tune { other.step > note.step } {
      note
    } else {
      Note { ..note, beats: 2 }
    })
    :gallop => tune.flat_map(note => galloped(note))
    :hiccup => places.flat_map(at => hiccuped(tune, at))
    :stepping_stone => places.flat_map(at => stepped_to(tune, at))
    :tight_lip => places.flat_map(at => tight_lipped(tune, at))
  }
}

// These four say what one note turns into, under each trick that may change a tune's size.
spec fn galloped(note: Note) -> [Note] {
  short = Note { step: note.step, beats: 1 }
  if note.beats == 2 { [short, short] } else { [note] }
}

spec fn hiccuped(tune: [Note], at: Int) -> [Note] {
  note = tune.get(at) else return []
  before = tune.get(at - 1) else return [note]
  if -3 < note.step - before.step < 3 { [note] } else { [note, note] }
}

spec fn stepped_to(tune: [Note], at: Int) -> [Note] {
  note = tune.get(at) else return []
  before = tune.get(at - 1) else return [note]
  if note.step == before.step + 2 { return [Note { step: before.step + 1, beats: 1 }, note] }
  if note.step == before.step - 2 { return [Note { step: before.step - 1, beats: 1 }, note] }
  [note]
}

spec fn tight_lipped(tune: [Note], at: Int) -> [Note] {
  note = tune.get(at) else return []
  before = tune.get(at - 1) else return [note]
  if note.step == before.step { [] } else { [note] }
}

pub fn Trick.apply(self, tune: [Note]) -> Tune {
  // No trick leaves the player listening to silence, or more than doubles a tune.
  claim result.is_empty() == tune.is_empty()
  claim result.size <= 2 * tune.size
  claim result == by_the_guide(self, tune)

  match self {
    :backtrack => tune.reversed()
    :straggler => first_to_last(tune)
    :do_si_do => swap_pairs(tune)
    :waterhole => tune.map(note => Note { ..note, step: scale_size + 1 - note.step })
    :uphill => tune.map(note => note.raised())
    :heavy_load => tune.map(note => if note.is_long() { note.lowered() } else { note })
    :horse_trade => tune.map(note => note.with_other_length())
    :howl => hold_highest(tune)
    :gallop => split_long_notes(tune)
    :hiccup => double_after_leaps(tune)
    :stepping_stone => fill_skips(tune)
    :tight_lip => drop_repeats(tune)
  }
}

fn first_to_last(tune: [Note]) -> Tune {
  claim result == by_the_guide(:straggler, tune)

  first = tune.first() else return []
  var sung = tune[1..].list()
  sung.push(first)
  sung
}

fn swap_pairs(tune: [Note]) -> Tune {
  claim result == by_the_guide(:do_si_do, tune)

  var sung = tune.list()
  for pair in 0..tune.size / 2 { sung.swap(2 * pair, 2 * pair + 1) }
  sung
}

fn hold_highest(tune: [Note]) -> Tune {
  claim result == by_the_guide(:howl, tune)

  highest = tune.map(note => note.step).max() else return []
  tune.map(note => if note.step == highest { Note { ..note, beats: 2 } } else { note })
}

fn split_long_notes(tune: [Note]) -> Tune {
  claim result == by_the_guide(:gallop, tune)
  claim tune.size <= result.size <= 2 * tune.size

  var sung = List<Note>()
  for note in tune {
    sung.push(Note { step: note.step })
    if note.is_long() { sung.push(Note { step: note.step }) }
  }

  sung
}

fn steps_between(a: Note, b: Note) -> Int { (a.step - b.step).abs() }

fn double_after_leaps(tune: [Note]) -> Tune {
  claim result == by_the_guide(:hiccup, tune)
  claim tune.size <= result.size <= 2 * tune.size

  var sung = List<Note>()
  for at, note in tune {
    sung.push(note)
    if at > 0 and steps_between(tune[at - 1], note) >= smallest_leap { sung.push(note) }
  }

  sung
}

fn fill_skips(tune: [Note]) -> Tune {
  claim result == by_the_guide(:stepping_stone, tune)
  claim tune.size <= result.size <= 2 * tune.size

  var sung = List<Note>()
  for at, note in tune {
    if at > 0 and steps_between(tune[at - 1], note) == 2 {
      sung.push(Note { step: (tune[at - 1].step + note.step) / 2 })
    }

    sung.push(note)
  }

  sung
}

fn drop_repeats(tune: [Note]) -> Tune {
  claim result == by_the_guide(:tight_lip, tune)
  claim min(tune.size, 1) <= result.size <= tune.size

  var sung = List<Note>()
  for at, note in tune {
    if at == 0 or tune[at - 1].step != note.step { sung.push(note) }
  }

  sung
}
