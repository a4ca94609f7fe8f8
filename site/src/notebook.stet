// The player's own thinking: the tricks that they suspect, in order, and those they've ruled out.
import json { Json }
import ./chain { most_tricks }
import ./tricks { Trick }

pub data Notebook is Json { hunch: List<Trick> = [], ruled_out: List<Trick> = [] }

// Takes a trick out of the hunch, or adds it at the end if there's room.
pub fn Notebook.toggle_suspicion(edit self, trick: Trick) {
  if @hunch.has(trick) {
    @hunch.retain(other => other != trick)
  } else if @hunch.size < most_tricks {
    @hunch.push(trick)
    @ruled_out.retain(other => other != trick)
  }
}

pub fn Notebook.toggle_ruling_out(edit self, trick: Trick) {
  if @ruled_out.has(trick) {
    @ruled_out.retain(other => other != trick)
  } else {
    @ruled_out.push(trick)
    @hunch.retain(other => other != trick)
  }
}

test "no trick is marked twice, and a hunch has at most three" (marks: List<(Trick, Bool)>) {
  var book = Notebook {}
  for (trick, is_suspected) in marks {
    if is_suspected { book.toggle_suspicion(trick) } else { book.toggle_ruling_out(trick) }
  }

  marked = book.hunch + book.ruled_out
  expect book.hunch.size <= 3 and Set.of(marked).size == marked.size
}
