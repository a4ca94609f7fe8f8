// The end of a hunt, which shows the secret at work on the last call, one trick at a time.
import icons { Icon }
import ../chain { reply }
import ../game
import ../guide
import ../stars { Star }
import ./chart { Chart }

pub view Victory() {
  <section class="panel victory" aria-label="You won">
    <h2 tabindex="-1" autofocus>"You coaxed it out!"</h2>
    <Stars/>
    <Secret/>
  </section>
}

view Secret() {
  last = game.entries.last() else return

  <ol>
    <li>
      <p class="aside">"Here’s what it did to that last call."</p>
      <Chart tune={last.call} label="The call"/>
    </li>
    for at, trick in game.current.secret key at {
      about = guide.describe(trick)
      <li>
        <div><h3>"{at + 1}. {about.name}"</h3><p class="aside">{about.rule}</p></div>
        <Chart tune={reply(game.current.secret[..at + 1], last.call)} label="After {about.name}"/>
      </li>
    }
  </ol>
}

view Stars() {
  <ul class="stars">
    for star in Star.all {
      is_earned = stars.is_earned(star, game.current)
      <li class.earned={is_earned}>
        <Icon name={icons.star}/>
        if not is_earned { <span class="sr-only">"Not earned: "</span> }
        match star {
          :coaxed => "Three in a row"
          :thrifty => "{stars.par(game.current)} calls or fewer"
          :sure_footed => "No miss or hint"
        }
      </li>
    }
  </ul>
}
