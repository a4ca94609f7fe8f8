// Which canyon the player is in, as the page's address says, and the rides to others.
import router
import ./canyon { Number }
import ./save

// A random ride picks among this many canyons. That's plenty for the 726 jackalopes, and keeps the
// number in a link to five digits, so it's never a daily canyon's.
const wild_canyon_count = 30_000

// This is read once, so that playing in another tab doesn't move this one.
var default_number: Number = save.progress.last_canyon

pub live here = canyon.numbered(number_in_address() else @default_number)

fn number_in_address() -> Number? {
  written = try router.query("canyon")
  Number.of(try written.to_int())
}

pub fn ride_to(number: Number) {
  router.replace("?canyon={@here.number}")
  router.push("?canyon={number}")
}

pub fn ride_anywhere(trick_count: Int) {
  ride_to(canyon.wild_number(trick_count, u16(Random.below(wild_canyon_count))))
}

// Past the end of the trail, this rides to a jackalope that knows `trick_count` tricks.
pub fn ride_on(trick_count: Int) {
  if @here.number < canyon.trail.size {
    ride_to(@here.number + 1)
  } else {
    ride_anywhere(trick_count)
  }
}
