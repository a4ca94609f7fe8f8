// What's kept in the browser: the player's progress in each canyon where they've played.
import json { Json }
import ./canyon { Canyon, Number }
import ./hunt { Hunt }
import ./notebook { Notebook }
import ./tune { Tune }

pub data Visit is Json { hunt: Hunt, notebook: Notebook = Notebook {} }

// Whether starting over would erase anything, or give back the chance to take a call back.
pub fn Visit.has_progress(self) -> Bool {
  @hunt.stage() != :calling
    or not @hunt.entries().is_empty()
    or not @hunt.hints().is_empty()
    or @hunt.taken_back is not none
    or @notebook != Notebook {}
}

pub type Travels { pub readonly last_canyon: Number = 1, visits: Map<Int, Visit> = Map() }
  // No visit is ever dropped, since its hunt knows which calls have been tried.
  claim every method {
    every number, _ in old @visits { @visits.has(number) }
  }

pub Travels is Json

pub fn Travels.new() -> Travels { Travels {} }

// A save whose visits have yet to be read.
data Unopened is Json { last_canyon: Int = 1, visits: List<json.RawJson> = [] }

// A visit that can't be read is left out, so that it doesn't cost the player their other canyons.
pub fn read_save(text: Str) -> Travels? {
  if json.try_decode<Travels>(text) is some(whole) { return whole }
  saved = try json.try_decode<Unopened>(text)
  readable = saved.visits.filter_map(pair => json.try_decode<(Int, Visit)>(pair.text()))
  Travels {
    last_canyon: Number.of(saved.last_canyon) else 1,
    visits: Map.of(readable, pair => pair),
  }
}

pub fn Travels.visit(self, place: Canyon) -> Visit {
  claim if @visits.get(place.number) is some(saved) {
    result == saved
  } else {
    not result.has_progress()
  }

  @visits.get(place.number) else Visit { hunt: place.new_hunt() }
}

pub fn Travels.record(edit self, number: Number, take visit: Visit) {
  claim @visits.get(number) == old visit
  claim every other, was in old @visits { other == number or @visits.get(other) == was }

  @last_canyon = number
  @visits[number] = visit
}

pub fn Travels.start_over(edit self, number: Number) {
  claim every other, was in old @visits {
    @visits.get(other) is some(now)
      and if other == number {
        not now.has_progress()
          and every call: Tune { now.hunt.has_tried(call) == was.hunt.has_tried(call) }
      } else {
        now == was
      }
  }

  if edit @visits.get(number) is some(visit) {
    visit.hunt.start_over()
    visit.notebook = Notebook {}
  }
}
