// The end of a hunt, which shows the secret at work on the last call, one trick at a time.
import browser
import icons { Icon }
import widgets/toasts
import ../chain { reply }
import ../game
import ../guide
import ../riding
import ../stars { Star }
import ./chart { Chart }

pub view Victory() {
  <section class="panel victory" aria-label="You won" on.mount={Window.scroll_into_view("scene")}>
    <h2 tabindex="-1" autofocus>"You coaxed it out!"</h2>
    <Stars/>
    <Secret/>
    <div class="row">
      <button class="primary" on.click={riding.ride_on(game.current.trick_count())}>
        "Ride on"<Icon name={icons.arrow_right}/>
      </button>
      <button class="ghost end" on.click={await copy_dare()}>
        <Icon name={icons.link}/>"Dare a friend"
      </button>
    </div>
  </section>
}

fn copy_dare() {
  link = "{window.location.origin}{window.location.pathname}?canyon={riding.here.number}"
  calls = stars.calls_used(game.current).with_noun("call", "calls")
  dare = "I coaxed the jackalope out of {riding.here.name} with {calls}. Can you? {link}"
  if await Clipboard.write(dare) {
    toasts.show("Copied a link to this canyon.", kind: :success)
  } else {
    toasts.show("Send them this link: {link}", duration: 0s)
  }
}

view Secret() {
  secret = game.current.revealed_tricks() else return
  last = game.entries.last() else return

  <ol>
    <li>
      <p class="aside">"Here’s what it did to that last call."</p>
      <Chart tune={last.call} label="The call"/>
    </li>
    for at, trick in secret key at {
      about = guide.describe(trick)
      <li>
        <div><h3>"{at + 1}. {about.name}"</h3><p class="aside">{about.rule}</p></div>
        <Chart tune={reply(secret[..at + 1], last.call)} label="After {about.name}"/>
      </li>
    }
  </ol>
}

view Stars() {
  <ul class="stars">
    for star in Star.all {
      is_earned = stars.is_earned(star, game.current)
      <li class.earned={is_earned}>
        <Icon name={icons.star}/>
        if not is_earned { <span class="sr-only">"Not earned: "</span> }
        match star {
          :coaxed => "Three in a row"
          :thrifty => "{stars.par(game.current)} calls or fewer"
          :sure_footed => "No miss or hint"
        }
      </li>
    }
  </ul>
}
