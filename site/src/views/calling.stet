// The panel in which the player makes up a call and sings it.
import icons { Icon }
import ../corral
import ../draft
import ../game
import ../moves
import ./composer { Composer }

pub view Calling() {
  live notes = draft.notes_in(:turn)
  live is_empty = @notes.is_empty()

  <form class="panel" aria-label="Your call" on.submit={draft.send()}>
    <header>
      <h2>"Your call"</h2>
      <p class="aside">"{@notes.size} of {draft.room_in(:turn)} notes"</p>
    </header>
    <Composer grid={:turn}/>
    <div class="row">
      <button class="primary" disabled={@is_empty}><Icon name={icons.music}/>"Sing it"</button>
      <button
        type="button"
        class="ghost icon"
        aria-label="Practice it"
        data-tip="Practice it in the corral"
        disabled={@is_empty}
        on.click={corral.bring(@notes)}
      >
        <Icon name={icons.fence}/>
      </button>
      <button type="button" class="ghost" disabled={@is_empty} on.click={draft.set(:turn, [])}>
        "Clear"
      </button>
      <button
        type="button"
        class="end"
        disabled={game.entries.is_empty()}
        data-tip="Predict its replies to three new calls"
        on.click={moves.start_coaxing()}
      >
        <Icon name={icons.rabbit}/>"Coax it out"
      </button>
    </div>
  </form>
}
