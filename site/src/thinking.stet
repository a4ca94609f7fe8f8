// The player's changes to their notebook, which leave the hunt alone.
import extra/sortable
import ./game
import ./notebook { Side }
import ./tricks { Trick }

pub fn toggle_suspicion(trick: Trick, side: Side = :hunch) {
  game.change(it => it.notebook.toggle_suspicion(trick, side: side))
}

pub fn toggle_ruling_out(trick: Trick) { game.change(it => it.notebook.toggle_ruling_out(trick)) }

pub fn reorder_hunch(side: Side, move: sortable.Move<Int>) {
  game.change(it => move.apply(edit it.notebook.tricks(side), trick => Int(trick)))
}

pub fn swap_hunches() { game.change(it => it.notebook.swap_hunches()) }
