// The dialog in which the player tries their hunches on any tune.
import icons { Icon }
import widgets/dialog { Dialog }
import ../corral
import ../draft
import ../game
import ../guide { name_of }
import ../keys
import ../sound/playback
import ../steps { TrickStep }
import ../tune { Tune, longest_call }
import ./chart { Chart }
import ./compared { Compared }
import ./composer { Composer }
import ./toolbar { MuteButton }

pub view Corral() {
  live real = game.reply_to(corral.tune)

  <Dialog
    class="corral"
    aria-label="Practice corral"
    on.close={corral.leave()}
    on.keydown={keys.press(event)}
  >
    <header>
      <h2>"Practice corral"</h2>
      <MuteButton class="ghost"/>
      <button class="ghost icon" aria-label="Close" on.click={corral.leave()}>
        <Icon name={icons.x}/>
      </button>
    </header>
    <p class="aside">
      "A tame jackalope sings by your hunches. It’s free, but a tune that you practice is never a final call here."
    </p>
    <div class="pens">
      <Practiced real={@real}/>
      <Pen real={@real}/>
    </div>
  </Dialog>
}

view Practiced(real: Tune?) {
  <section class="practiced" aria-label="Your tune">
    <header>
      <h3>"Your tune"</h3>
      <p class="aside">"{corral.tune.size} of {longest_call} notes"</p>
    </header>
    <Composer grid={:corral}/>
    <div class="row">
      <button class="ghost" on.click={draft.set([], grid: :corral)}>"Clear"</button>
    </div>
    if real is some(answer) {
      <div class="real">
        <h4>"The real reply, from your journal"</h4>
        <Chart tune={answer} label="Real reply"/>
      </div>
    }
  </section>
}

view Pen(real: Tune?) {
  live steps = corral.steps()

  <section class="pen" aria-label="Your hunch">
    <header><h3>"Your hunch"</h3></header>
    <ol>
      for at, step in @steps key at {
        <StepRow
          step={step}
          number={at + 1}
          on.hear={corral.hear(at)}
          real={if at == @steps.size - 1 { real } else { none }}
        />
      }
    </ol>
  </section>
}

// Only a hunch's last step is held up against the real reply.
view StepRow(step: TrickStep, number: Int, real: Tune?, on.hear) {
  live label = "After {name_of(step.trick)}"
  live lit = if playback.rehearsed == step.tune {
    playback.sounding_place(:tame_jackalope)
  } else {
    none
  }

  <li class="step">
    <header>
      <h4>"{number}. {name_of(step.trick)}"</h4>
      if step.is_unchanged { <span class="badge">"Unchanged"</span> }
      <button
        class="ghost icon small"
        aria-label="Hear step {number}"
        data-tip="Hear this step"
        on.click={on.hear()}
      >
        <Icon name={icons.play}/>
      </button>
    </header>
    <Compared tune={step.tune} real={real else step.tune} label={@label} lit={@lit}/>
  </li>
}
