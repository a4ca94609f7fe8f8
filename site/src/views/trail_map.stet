// The dialog for choosing a canyon.
import icons { Icon }
import locale
import ../canyon { Canyon, Number }
import ../chain { most_tricks }
import ../game
import ../moves
import ../riding
import ../save
import ../stars
import ./controls { HeadedDialog }

pub view TrailMap(on.close) {
  var today = locale.local_date(Clock.now())

  fn ride_to(number: Number) {
    riding.ride_to(number)
    on.close()
  }

  fn ride_anywhere(trick_count: Int) {
    riding.ride_anywhere(trick_count)
    on.close()
  }

  <HeadedDialog class="map" aria-label="Canyons" on.close={on.close()}>
    view heading() { <h2>"The trail"</h2> }
    <div class="stops">
      for place in canyon.trail { <Stop place={place} on.choose={ride_to(place.number)}/> }
    </div>
    <div>
      <h2>"The open range"</h2>
      <p class="aside">"Ride out to a random canyon, or to the one that everybody gets today."</p>
    </div>
    <div class="row">
      for count in 1..=most_tricks {
        <button on.click={ride_anywhere(count)}>
          <Icon name={icons.dices}/>{count.with_noun("trick", "tricks")}
        </button>
      }
      if @today is some(date) {
        <button on.click={ride_to(canyon.daily_number(date))}>
          <Icon name={icons.sunrise}/>"Today’s canyon"
        </button>
      }
    </div>
    if game.visit.has_progress() {
      <button
        class="link"
        on.click={
          moves.ask_to_start_over()
          on.close()
        }
      >
        "Start {riding.here.name} over"
      </button>
    }
  </HeadedDialog>
}

view Stop(place: Canyon, on.choose) {
  live hunt = save.progress.visit(place).hunt
  live earned = stars.count(@hunt)

  <button
    class="plain stop sky-{place.sky.name}"
    aria-current={place.number == riding.here.number}
    on.click={on.choose()}
  >
    <b>{place.name}</b>
    <small>{@hunt.trick_count().with_noun("trick", "tricks")}</small>
    <span role="img" aria-label="{@earned} of 3 stars">
      "{"★".repeat(@earned)}{"☆".repeat(3 - @earned)}"
    </span>
  </button>
}
