// Checks that hunches which the corral says always sing alike do so, on every call that there is.
// It takes some minutes. Run it after changing a trick or the lineup's probe calls.
import parallel
import /site/src/chain { reply }
import /site/src/lineup
import /site/src/tricks { Trick }
import /site/src/tune { Note, Tune, spoken }

type Hunch = List<Trick>

const all_notes = List.filled_by(14, kind => Note { step: kind / 2 + 1, beats: kind % 2 + 1 })

fn groups_of_alike_hunches() -> List<List<Hunch>> {
  var groups = List<List<Hunch>>()
  for hunch in lineup.all_chains() {
    if groups.find_where(group => lineup.sing_alike(group[0], hunch)) is some(at) {
      groups[at].push(hunch)
    } else {
      groups.push([hunch])
    }
  }

  groups.filter(group => group.size > 1)
}

// Tries `call` and every longer one that begins with it, and returns how many that was.
fn check_from(call: Tune, groups: [List<Hunch>]) -> Int {
  for group in groups {
    sung = reply(group[0], call)
    if group[1..].any(hunch => reply(hunch, call) != sung) {
      panic("{spoken(call)} tells {group[0].map(trick => trick.name).join(", ")} from its like")
    }
  }

  if call.size == 6 {
    1
  } else {
    1 + all_notes.sum(note => check_from(copy call + [note], groups))
  }
}

fn main() {
  groups = groups_of_alike_hunches()
  calls = parallel.map(all_notes, note => check_from([note], groups)).sum()
  Console.print("{groups.size} groups of hunches sing alike on all {calls.with_commas()} calls.")
}
