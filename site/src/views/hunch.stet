// The player's hunch, which is tried against the journal. It's never tried on a final call, since
// working that out is the player's job.
import icons { Icon }
import extra/sortable { Sortable }
import ../chain { reply }
import ../game
import ../guide { name_of }
import ../tune { Tune }
import ./compared { Compared }

fn explains(call: Tune) -> Bool { game.reply_to(call) == reply(game.notebook.hunch, call) }

pub view Hunch() {
  live fitting = game.entries.count(entry => explains(entry.call))

  <section class="panel hunch" aria-label="Your hunch" tabindex="-1">
    <header>
      <h2>"Your hunch"</h2>
      <p role="status" class="fit" class.full={@fitting == game.entries.size}>
        if not game.notebook.hunch.is_empty() and not game.entries.is_empty() {
          "Fits {@fitting} of {game.entries.size.with_noun("reply", "replies")}"
        }
      </p>
    </header>
    if game.notebook.hunch.is_empty() {
      <p class="aside">
        "Add tricks from the field guide, in the order you think they act, to try them against your journal."
      </p>
    } else {
      <Sortable
        items={game.notebook.hunch}
        id={trick => Int(trick)}
        name={trick => name_of(trick)}
        label="Suspected tricks"
        flow={:across}
        on.move={game.reorder_hunch(value)}
      >
        view row(trick) {
          <span class="name">{name_of(trick)}</span>
          <button
            class="plain"
            aria-label="Drop {name_of(trick)}"
            on.click={game.toggle_suspicion(trick)}
          >
            <Icon name={icons.x}/>
          </button>
        }
      </Sortable>
    }
  </section>
}

// What the hunch would have sung in reply to a call, if that's not what the jackalope sang.
pub view Mismatch(call: Tune, real: Tune) {
  if not game.notebook.hunch.is_empty() and not explains(call) {
    <div class="mismatch">
      <p class="aside">"Your hunch would sing"</p>
      <Compared tune={reply(game.notebook.hunch, call)} real={real} label="Hunch"/>
    </div>
  }
}
