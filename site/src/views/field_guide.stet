// The tricks that a jackalope may know, each with an example to listen to.
import icons { Icon }
import ../game
import ../guide
import ../riding
import ../sound/playback
import ../thinking
import ../tricks { Trick }
import ./chart { Chart }
import ./hints { HintButton, Hints }

pub view FieldGuide() {
  <section class="panel field-guide" aria-label="Field guide">
    <header>
      <h2>"Field guide"</h2>
      <HintButton key={riding.here.number}/>
    </header>
    <Hints/>
    <ul>
      for trick in Trick.all { <TrickRow trick={trick}/> }
    </ul>
  </section>
}

view TrickRow(trick: Trick) {
  live about = guide.describe(trick)
  live answer = trick.apply(@about.example)

  <li class.ruled-out={game.notebook.ruled_out.has(trick)}>
    <Marks trick={trick}/>
    <div class="words">
      <h3>{@about.name}</h3>
      <p class="aside">{@about.rule}</p>
    </div>
    <button
      class="plain example"
      aria-label="Hear {@about.name}"
      data-tip="Hear this example"
      on.click={playback.demonstrate(@about.example, @answer)}
    >
      <Chart tune={@about.example} label="Before"/>
      <Icon name={icons.play}/>
      <Chart tune={@answer} label="After"/>
    </button>
  </li>
}

view Marks(trick: Trick) {
  live is_suspected = game.notebook.hunch.has(trick)

  <div class="marks">
    <button
      class="plain suspect"
      aria-label="Suspect {guide.name_of(trick)}"
      aria-pressed={@is_suspected}
      data-tip={if @is_suspected { "In your hunch" } else { "Add to your hunch" }}
      disabled={not game.notebook.can_toggle_suspicion(trick, :hunch)}
      on.click={thinking.toggle_suspicion(trick)}
    >
      <Icon name={if @is_suspected { icons.check } else { icons.plus }}/>
    </button>
    <button
      class="plain rule-out"
      aria-label="Rule out {guide.name_of(trick)}"
      aria-pressed={game.notebook.ruled_out.has(trick)}
      data-tip="Rule it out"
      on.click={thinking.toggle_ruling_out(trick)}
    >
      <Icon name={icons.ban}/>
    </button>
  </div>
}
