// What's kept in the browser: the player's progress in each canyon where they've played.
import json { Json }
import ./canyon { Canyon, Number }
import ./hunt { Hunt }
import ./notebook { Notebook }

pub data Visit is Json { hunt: Hunt, notebook: Notebook = Notebook {} }

pub data Travels is Json { last_canyon: Number = 1, visits: Map<Int, Visit> = Map() }

pub fn Travels.visit(self, place: Canyon) -> Visit {
  @visits.get(place.number) else Visit { hunt: Hunt(place.secret) }
}

pub fn Travels.record(edit self, number: Number, take visit: Visit) {
  @last_canyon = number
  @visits[number] = visit
}
