import ./tune { notes }

type Stop = Int where 0 <= it < 9

// Each canyon on the trail has a journal, a hunch, and a round with one prediction made.
fn along_the_trail() -> Travels {
  var progress = Travels()
  for place in canyon.trail {
    var visit = progress.visit(place)
    visit.notebook.toggle_suspicion(:howl)
    visit.hunt.sing(notes("1 3 5-"))
    visit.hunt.start_coaxing(1)
    call: Tune = visit.hunt.question() else panic("a round has begun")

    // A miss on a copy of the hunt gives the right prediction away.
    var spare = copy visit.hunt
    spare.predict(call, call)
    visit.hunt.predict(call, spare.reply_to(call) else panic("a miss is answered"))
    progress.record(place.number, visit)
  }

  progress
}

const played = along_the_trail()

test "a save reads back as it was written" { expect read_save(json.encode(played)) == played }

// Changes one letter or digit, which leaves the text well formed.
fn garbled(text: Str, pick: u16) -> Text {
  places = List.filled_by(text.size, at => at).filter(at => text[at] is 'a'..='z' | '0'..='9')
  at = places[Int(pick) % places.size]
  "{text[..at]}{if text[at].is_digit() { "3" } else { "x" }}{text[at + 1..]}"
}

test "whatever is wrong with one canyon's visit, the rest of a save is read" (
  stop: Stop,
  pick: u16,
) {
  sound = json.encode(played.visit(canyon.trail[stop]))
  damaged = each(garbled(sound, pick), "null", "\{}")
  read = read_save(json.encode(played).replace(sound, damaged))
  expect read?.last_canyon == played.last_canyon
  for at, place in canyon.trail {
    if at != stop { expect read?.visit(place) == played.visit(place) }
  }
}
