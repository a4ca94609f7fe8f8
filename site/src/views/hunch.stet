// The player's hunches, as they're tried against the journal. `Fit` and `Chips` serve the corral's
// rival too. No hunch is tried on a final call that's waiting, since that's the player's job.
import icons { Icon }
import extra/sortable { Sortable }
import ../chain { reply }
import ../game
import ../guide { name_of }
import ../notebook { Side }
import ../thinking
import ../tune { Tune }
import ./compared { Compared }

fn explains(side: Side, call: Tune) -> Bool {
  game.reply_to(call) == reply(game.notebook.tricks(side), call)
}

pub view Hunch() {
  <section class="panel hunch" aria-label="Your hunch" tabindex="-1">
    <header>
      <h2>"Your hunch"</h2>
      <Fit side={:hunch}/>
    </header>
    if game.notebook.hunch.is_empty() {
      <p class="aside">
        "Add tricks from the field guide, in the order you think they act, to try them against your journal."
      </p>
    } else {
      <Chips side={:hunch}/>
    }
  </section>
}

pub view Fit(side: Side) {
  live fitting = game.entries.count(entry => explains(side, entry.call))

  <p role="status" class="fit" class.full={@fitting == game.entries.size}>
    if not game.notebook.tricks(side).is_empty() and not game.entries.is_empty() {
      "Fits {@fitting} of {game.entries.size.with_noun("reply", "replies")}"
    }
  </p>
}

// A hunch's tricks, to put in order or drop.
pub view Chips(side: Side) {
  // A trick may be in both hunches, and a screen reader has to tell its buttons apart.
  live owner = if side == :rival { "rival’s " } else { "" }

  <Sortable
    class="chips"
    items={game.notebook.tricks(side)}
    id={trick => Int(trick)}
    name={trick => "{@owner}{name_of(trick)}"}
    label={if side == :rival { "Rival’s tricks" } else { "Suspected tricks" }}
    flow={:across}
    on.move={thinking.reorder_hunch(side, value)}
  >
    view row(trick) {
      <span class="name">{name_of(trick)}</span>
      <button
        class="plain"
        aria-label="Drop {@owner}{name_of(trick)}"
        on.click={thinking.toggle_suspicion(trick, side: side)}
      >
        <Icon name={icons.x}/>
      </button>
    }
  </Sortable>
}

// What the hunch would have sung in reply to a call, if that's not what the jackalope sang.
pub view Mismatch(call: Tune, real: Tune) {
  if not game.notebook.hunch.is_empty() and not explains(:hunch, call) {
    <div class="mismatch">
      <p class="aside">"Your hunch would sing"</p>
      <Compared tune={reply(game.notebook.hunch, call)} real={real} label="Hunch"/>
    </div>
  }
}
