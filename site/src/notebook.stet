// The player's own thinking: the tricks that they suspect, in order, and those they've ruled out.
import json { Json }
import ./chain { most_tricks }
import ./tricks { Trick }

// The journal goes by the hunch. Its rival is only tried in the corral.
pub type Side = hunch | rival

pub data Notebook is Json {
  hunch: List<Trick> = [],
  rival: List<Trick> = [],
  ruled_out: List<Trick> = [],
}

pub fn Notebook.tricks(self, side: Side) -> edit List<Trick> {
  if side == :hunch { @hunch } else { @rival }
}

// A trick can always be taken out of a hunch, but a full one takes no more.
pub fn Notebook.can_toggle_suspicion(self, trick: Trick, side: Side) -> Bool {
  @tricks(side).has(trick) or @tricks(side).size < most_tricks
}

// Takes a trick out of one of the hunches, or adds it at the end if there's room.
pub fn Notebook.toggle_suspicion(edit self, trick: Trick, side: Side = :hunch) {
  claim if side == :hunch { @rival == old @rival } else { @hunch == old @hunch }
  claim if @tricks(side).has(trick) { not @ruled_out.has(trick) }

  if not @can_toggle_suspicion(trick, side) { return }
  edit tricks = @tricks(side)
  if tricks.has(trick) {
    tricks.retain(other => other != trick)
  } else {
    tricks.push(trick)
    @ruled_out.retain(other => other != trick)
  }
}

pub fn Notebook.toggle_ruling_out(edit self, trick: Trick) {
  claim @ruled_out.has(trick) != old @ruled_out.has(trick)
  claim if @ruled_out.has(trick) { not @hunch.has(trick) and not @rival.has(trick) }

  if @ruled_out.has(trick) {
    @ruled_out.retain(other => other != trick)
  } else {
    @ruled_out.push(trick)
    @hunch.retain(other => other != trick)
    @rival.retain(other => other != trick)
  }
}

pub fn Notebook.swap_hunches(edit self) { self = Notebook { ..self, hunch: @rival, rival: @hunch } }

type Mark = suspect(Trick, Side) | rule_out(Trick) | swap

test "no trick is marked twice, and a hunch has at most three" (marks: List<Mark>) {
  var book = Notebook {}
  for mark in marks {
    match mark {
      :suspect(trick, side) => book.toggle_suspicion(trick, side: side)
      :rule_out(trick) => book.toggle_ruling_out(trick)
      :swap => book.swap_hunches()
    }
  }

  for side in Side.all {
    marked = book.tricks(side) + copy book.ruled_out
    expect book.tricks(side).size <= 3 and Set.of(marked).size == marked.size
  }
}
