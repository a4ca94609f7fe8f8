// The tunes that are being tapped in, and the grids that show them.
import ./finals { longest_guess }
import ./game
import ./moves
import ./sound/playback
import ./tune { Note, Step, Tune, longest_call }

pub table Grid | id: Literal {
  turn         | "composer"
  corral       | "corral-composer"
}

// There's a tune for each purpose, so that a half-made call is still there after a round of
// predictions, or a visit to the corral.
table Purpose | room: Int {
  call        | longest_call
  guess       | longest_guess
  practice    | longest_call
}

var tunes = Purpose.all.map(_ => Tune())

task start_each_guess_afresh {
  restart on game.question

  keep(:guess, [])
}

fn keep(purpose: Purpose, tune: Tune) { @tunes[Int(purpose)] = tune }

fn purpose_of(grid: Grid) -> Purpose {
  match grid {
    :turn => if game.question is none { :call } else { :guess }
    :corral => :practice
  }
}

pub fn notes_in(grid: Grid) -> Tune { @tunes[Int(purpose_of(grid))] }

pub fn room_in(grid: Grid) -> Int { purpose_of(grid).room }

pub fn set(grid: Grid, tune: Tune) { keep(purpose_of(grid), tune) }

pub fn add(grid: Grid, step: Step) {
  if notes_in(grid).size >= room_in(grid) { return }
  set(grid, notes_in(grid) + [Note { step }])
  playback.hum(Note { step })
}

pub fn change(grid: Grid, at: Int, note: Note) {
  var changed = notes_in(grid)
  changed[at] = note
  set(grid, changed)
  playback.hum(note)
}

pub fn remove(grid: Grid, at: Int) {
  var changed = notes_in(grid)
  changed.remove(at)
  set(grid, changed)
}

pub fn hold_last(grid: Grid) {
  notes = notes_in(grid)
  if notes.last() is some(last) { change(grid, notes.size - 1, last.with_other_length()) }
}

pub fn remove_last(grid: Grid) {
  if not notes_in(grid).is_empty() { remove(grid, notes_in(grid).size - 1) }
}

// Puts a tune in the turn's grid, in place of any verdict, ready to be changed and sung.
pub fn put_in_grid(tune: Tune) {
  moves.leave_verdict()
  set(:turn, tune)
  Window.focus(Grid.turn.id)
}

// Sings or predicts the tune in the turn's grid.
pub fn send() {
  tune = notes_in(:turn)
  if tune.is_empty() { return }
  if purpose_of(:turn) == :guess {
    keep(:guess, [])
    moves.predict(tune)
  } else {
    moves.sing(tune)

    // The call is kept if it came too late, after another tab had started a round.
    if game.reply_to(tune) is not none { keep(:call, []) }
  }
}
