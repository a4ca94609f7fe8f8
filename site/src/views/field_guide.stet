// The tricks that a jackalope may know, each with an example to listen to.
import icons { Icon }
import ../guide
import ../sound/playback
import ../tricks { Trick }
import ./chart { Chart }

pub view FieldGuide() {
  <section class="panel field-guide" aria-label="Field guide">
    <header>
      <h2>"Field guide"</h2>
      <p class="aside">"Every trick ever heard"</p>
    </header>
    <ul>
      for trick in Trick.all { <TrickRow trick={trick}/> }
    </ul>
  </section>
}

view TrickRow(trick: Trick) {
  live about = guide.describe(trick)
  live answer = trick.apply(@about.example)

  <li>
    <div class="words">
      <h3>{@about.name}</h3>
      <p class="aside">{@about.rule}</p>
    </div>
    <button
      class="plain example"
      aria-label="Hear {@about.name}"
      data-tip="Hear this example"
      on.click={playback.demonstrate(@about.example, @answer)}
    >
      <Chart tune={@about.example} label="Before"/>
      <Icon name={icons.play}/>
      <Chart tune={@answer} label="After"/>
    </button>
  </li>
}
