// The practice corral, where a tame jackalope sings by the player's hunches.
import widgets/toasts
import ./canyon { Number }
import ./draft
import ./game
import ./moves
import ./notebook { Side }
import ./riding
import ./sound/playback
import ./steps { TrickStep }
import ./telling { telling_call }
import ./tricks { Trick }
import ./tune { Tune }

// The canyon whose corral the player has gone into.
var entered: Number? = none

// These two hunches were found to have no telling call.
var found_alike: List<List<Trick>> = []

pub live is_shut = game.current.stage() == :coaxing
pub live is_open = @entered == riding.here.number and not @is_shut
pub live tune = draft.notes_in(:corral)

live hunches = Side.all.map(side => game.notebook.tricks(side))
pub live has_two_hunches = @hunches.all(hunch => not hunch.is_empty())
pub live always_sing_alike = @found_alike == @hunches

live wants_steps = @is_open and not @tune.is_empty() and @hunches.any(hunch => not hunch.is_empty())

// The hunt gives no steps until it has the tune as tried, and that takes the newest save. So a tab
// that has missed the start of a round finds out before it shows any.
task count_as_tried {
  run while @wants_steps and not game.current.allows_steps(@tune)
  restart on @tune

  moves.practice(@tune)
}

task leave_for_a_round {
  run while @entered == riding.here.number and @is_shut

  toasts.show("The corral is shut during final calls.")
  leave()
}

task arrive {
  restart on riding.here.number

  leave()
  draft.set(:corral, [])
}

pub fn steps(side: Side) -> List<TrickStep> {
  if @wants_steps { game.current.steps_for(game.notebook.tricks(side), @tune) } else { [] }
}

// This is none until both hunches have a reply to show.
pub fn tells_them_apart() -> Bool? {
  (try steps(:hunch).last()).tune != (try steps(:rival).last()).tune
}

pub fn hear(side: Side, at: Int) {
  if steps(side).get(at) is some(step) { playback.rehearse(step.tune) }
}

pub fn enter() { @entered = riding.here.number }

pub fn leave() {
  @entered = none
  @found_alike = []
  playback.end_rehearsal()
}

pub fn bring(call: Tune) {
  draft.set(:corral, call)
  enter()
}

pub fn find_telling_call() {
  if telling_call(game.notebook.hunch, game.notebook.rival) is some(call) {
    draft.set(:corral, call)
  } else {
    @found_alike = @hunches
  }
}

pub fn copy_to_grid() {
  leave()
  draft.put_in_grid(@tune)
}
