// The dialog in which the player tries their hunches on any tune.
import icons { Icon }
import ../corral
import ../draft
import ../game
import ../keys
import ../notebook { Side }
import ../thinking
import ../tune { Tune }
import ./chart { Chart }
import ./composer { Composer }
import ./controls { HeadedDialog }
import ./pen { Pen }
import ./toolbar { MuteButton }

pub view Corral() {
  live real = game.reply_to(corral.tune)

  <HeadedDialog
    class="corral"
    aria-label="Practice corral"
    on.close={corral.leave()}
    on.keydown={keys.press(event)}
  >
    view heading() {
      <h2 tabindex="-1" autofocus>"Practice corral"</h2>
      <MuteButton class="ghost"/>
    }
    <p class="aside">
      "A tame jackalope sings by your hunches. It’s free, but a tune that you practice is never a final call here."
    </p>
    <div class="pens">
      <Practiced real={@real}/>
      for side in Side.all { <Pen side={side} real={@real}/> }
    </div>
  </HeadedDialog>
}

view Practiced(real: Tune?) {
  <section class="practiced" aria-label="Your tune">
    <header>
      <h3>"Your tune"</h3>
      <p class="aside">"{corral.tune.size} of {draft.room_in(:corral)} notes"</p>
    </header>
    <Composer grid={:corral}/>
    <div class="row">
      <button
        disabled={corral.tune.is_empty() or game.current.stage() == :won}
        on.click={corral.copy_to_grid()}
      >
        <Icon name={icons.pencil}/>"Copy to the grid"
      </button>
      <button class="ghost" on.click={draft.set(:corral, [])}>"Clear"</button>
    </div>
    <div class="row">
      <button disabled={not corral.has_two_hunches} on.click={corral.find_telling_call()}>
        <Icon name={icons.search}/>"Find a telling call"
      </button>
      <button class="ghost" on.click={thinking.swap_hunches()}>
        <Icon name={icons.arrow_left_right}/>"Swap hunches"
      </button>
    </div>
    <p class="telling" role="status">
      if corral.always_sing_alike {
        "They always sing alike, so no call tells them apart."
      } else if corral.tells_them_apart() is some(does) {
        if does { "This tune tells them apart." } else { "This tune doesn’t tell them apart." }
      }
    </p>
    if real is some(answer) {
      <div class="real">
        <h4>"The real reply, from your journal"</h4>
        <Chart tune={answer} label="Real reply" wraps/>
      </div>
    }
  </section>
}
