// One hunch in the corral, with the steps that it makes of the tune.
import icons { Icon }
import widgets/menus { CheckboxItem, Menu }
import ../corral
import ../game
import ../guide { name_of }
import ../notebook { Side }
import ../sound/playback
import ../steps { TrickStep }
import ../thinking
import ../tricks { Trick }
import ../tune { Tune }
import ./compared { Compared }
import ./controls { IconButton }
import ./hunch { Chips, Fit }

table title_of(side: Side) -> Str {
  :hunch => "Your hunch"
  :rival => "The rival"
}

pub view Pen(side: Side, real: Tune?) {
  live steps = corral.steps(side)

  <section class="pen for-{side.name}" aria-label={title_of(side)} tabindex="-1">
    <header>
      <h3>{title_of(side)}</h3>
      <Fit side={side}/>
      <Chooser side={side}/>
    </header>
    if game.notebook.tricks(side).is_empty() {
      <p class="aside">"Choose up to three tricks, in the order you think they act."</p>
    } else {
      <Chips side={side}/>
      if corral.tune.is_empty() { <p class="aside">"Tap in a tune to see its steps."</p> }
    }
    <ol>
      for at, step in @steps key at {
        <StepRow
          side={side}
          step={step}
          at={at}
          real={if at == @steps.size - 1 { real } else { none }}
        />
      }
    </ol>
  </section>
}

view Chooser(side: Side) {
  <Menu class="small" aria-label="Tricks for the {side.name}">
    view label() { <Icon name={icons.plus}/>"Tricks" }
    for trick in Trick.all {
      <CheckboxItem
        checked={game.notebook.tricks(side).has(trick)}
        disabled={not game.notebook.can_toggle_suspicion(trick, side)}
        on.click={thinking.toggle_suspicion(trick, side: side)}
      >
        {name_of(trick)}
        if game.notebook.ruled_out.has(trick) { <small class="aside">" (ruled out)"</small> }
      </CheckboxItem>
    }
  </Menu>
}

// Only a hunch's last step is held up against the real reply.
view StepRow(side: Side, step: TrickStep, at: Int, real: Tune?) {
  live label = "After {name_of(step.trick)}"
  live lit = if playback.rehearsed == step.tune {
    playback.sounding_place(:tame_jackalope)
  } else {
    none
  }

  <li class="step">
    <header>
      <h4>"{at + 1}. {name_of(step.trick)}"</h4>
      if step.is_unchanged { <span class="badge">"Unchanged"</span> }
      <IconButton
        icon={icons.play}
        label="Hear the {side.name}’s step {at + 1}"
        tip="Hear this step"
        on.click={corral.hear(side, at)}
      />
    </header>
    <Compared tune={step.tune} real={real} label={@label} lit={@lit} wraps/>
  </li>
}
