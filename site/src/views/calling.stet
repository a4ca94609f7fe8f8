// The panel in which the player makes up a call and sings it.
import icons { Icon }
import ../game
import ../tune { Tune, longest_call }
import ./composer { Composer }

pub view Calling(edit draft: Tune) {
  fn sing() {
    if @draft.is_empty() { return }
    game.sing(@draft)
    @draft = []
  }

  <form class="panel" aria-label="Your call" on.submit={sing()}>
    <header>
      <h2>"Your call"</h2>
      <p class="aside">"{@draft.size} of {longest_call} notes"</p>
    </header>
    <Composer tune={edit @draft} room={longest_call}/>
    <div class="row">
      <button class="primary" disabled={@draft.is_empty()}>
        <Icon name={icons.music}/>"Sing it"
      </button>
      <button type="button" class="ghost" disabled={@draft.is_empty()} on.click={@draft = []}>
        "Clear"
      </button>
    </div>
  </form>
}
